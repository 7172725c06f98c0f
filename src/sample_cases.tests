// Cases for the other modules' tests. For any other kind, write `Case { ..open_case(…), … }`.
import ./cases { Case, Id, ParcelRun, Write }

// A plain, open case with no title, on the parcels from `first` to `last`, or just on `first`.
pub fn open_case(number: Id, first: Id, last: Id? = none) -> Case {
  Case { number, run: ParcelRun { first, last: last else first }, status: :open, title: "" }
}

// A write for the tests of files, whose default title has more bytes than characters.
pub fn put(number: Id, title: Str = "Café") -> Write {
  :put(Case { ..open_case(number, 9), title })
}
