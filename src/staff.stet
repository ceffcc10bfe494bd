// The people who worked the banquet, and where in the restaurant they go.

pub table Person | title: Str | job: Str {
  odile          | "Odile"    | "head chef"
  benno          | "Benno"    | "pastry chef"
  ravi           | "Ravi"     | "bartender"
  ines           | "Ines"     | "head waiter"
  felix          | "Felix"    | "junior waiter"
  marta          | "Marta"    | "porter"
}

pub type Place = kitchen | bar | dining_room | lobby

// Who might see what happens in a place.
pub fn Place.regulars(self) -> List<Person> {
  match self {
    :kitchen => [:odile, :benno, :marta]
    :bar => [:ravi, :ines, :odile]
    :dining_room => [:ines, :felix, :ravi, :benno]
    :lobby => [:marta, :felix, :ines]
  }
}
