// What everyone sees of one person's estimate, once its round has closed.
import ./comparing { Answer }
import ./ranges { Range }

pub data Revealed {
  key id: Text,
  name: Text,
  range: Range,
  answers: List<Answer>,
  is_complete: Bool,  // whether they made every comparison, so that the range is finished
  note: Text,
}
