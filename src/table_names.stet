// The table's names, as they're looked up in the jobs and as they're shown in the report.
import ./name_set { NameList, NameSet }

pub type TableNames {
  pub readonly index: NameSet,  // If case is ignored, these are in lower case.
  spelled: NameList?,           // If case is ignored, these are as the table spells them.
}
  claim if @spelled is some(list) { @index.list.is_lower_case_of(list) }

// Returns none if a name is listed twice, which may be in another case if case is ignored.
pub fn TableNames.of(take list: NameList, ignores_case: Bool) -> TableNames? {
  claim if result is some(names) {
    names.as_spelled() == list and names.ignores_case() == ignores_case
  }

  if ignores_case {
    TableNames { index: try NameSet.of(list.in_lower_case()), spelled: list }
  } else {
    TableNames { index: try NameSet.of(list), spelled: none }
  }
}

pub fn TableNames.ignores_case(self) -> Bool { @spelled is not none }

pub fn TableNames.as_spelled(self) -> read NameList {
  if @spelled is some(list) { list } else { @index.list }
}
