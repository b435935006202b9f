import ./angle { Angle }

pub fn angle(text: Str) -> Angle { Angle.read(text) else panic("{text} should be an angle") }
