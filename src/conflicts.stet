// The ways that a commit can contradict those that came before it.
import ./cut { Place }

pub type Conflict =
  | other_contents(Place)
  | other_registers(id: Text, registers: List<Text>)
  | second_part(id: Text, first: Place)

pub fn Conflict.message(self) -> Text {
  match self {
    :other_contents(place) => "{place.text()} has already arrived with other contents"
    :other_registers(id, registers) =>
      "joint transaction {id} is already between {registers.join(", ")}"
    :second_part(id, first) => "joint transaction {id} is already {first.text()}"
  }
}
