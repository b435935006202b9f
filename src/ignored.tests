// Those of the words that the patterns cover.
fn covered(patterns: [Pattern], words: Str, ignores_case: Bool = false) -> Text {
  ignored = IgnoredWords.of(patterns, ignores_case)
  words.words().filter(word => ignored.has(word)).join(" ")
}

test "a pattern is a name, with at most one * at its end" {
  expect Pattern.of(each("TO", "pTmp*", "_*", "P9*")) is not none
  expect Pattern.of(each("", "*", "**", "P**", "*P", "Q*1", "1P", "1*", "A B", "A *", "P?", "TÜR*"))
    is none
}

test "a name covers just that whole word" {
  expect covered(["pCalc", "TO", "TO"], "pCalc pCalc2 xpCalc pCal TO TOP T") == "pCalc TO"
  expect covered([], "pCalc") == ""
}

test "a * covers each word that begins that way" {
  expect covered(["pTmp*"], "pTmp pTmp12 xpTmp pTm") == "pTmp pTmp12"
  expect covered(["pTmp*", "P9*", "Q1*"], "P P9 P90 Q1x Q2 pTmp_") == "P9 P90 Q1x pTmp_"
}

test "case matters unless it's ignored" {
  expect covered(["TO", "pTmp*"], "TO to pTmp1 ptmp1") == "TO pTmp1"
  expect covered(["TO", "pTmp*"], "to ptmp1", ignores_case: true) == "to ptmp1"
}
