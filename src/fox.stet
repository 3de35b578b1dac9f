// The foxes. Each guards one garden, and starts out with a hunch that one trick hides real fear.
import ./plea { Manner }

pub table Fox | title: Str | garden: Str | hunch: Manner {
  reynard     | "Reynard"  | "manor"     | :beg
  tod         | "Tod"      | "cottage"   | :beg
  vesper      | "Vesper"   | "abbey"     | :boast
  rufus       | "Rufus"    | "mill"      | :shrug
}

expect Fox.all.map(fox => fox.hunch) == [:beg, :beg, :boast, :shrug]
