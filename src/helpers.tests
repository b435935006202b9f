import ./angle { Angle }
import ./name_set { Id, NameList }

pub fn angle(text: Str) -> Angle { Angle.read(text) else panic("{text} should be an angle") }

pub fn ids_in(list: NameList) -> List<Id> {
  List.filled_by(list.id_limit, id => Id(id)).filter(id => list.starts_name(id))
}
