import ./cart
import ./cart_js { method_stub, passed_cart_with, solved_start }
import ./forms
import ./story { passed_with }

fn imported(text: Str) -> Text { own(text, "", "").map(name => name.utf8_lossy()).join(" ") }

test imported {
  "\u{feff}from m import a, b as c"               => "a c"
  "import \{ a, b as c, default as $d } from 'm'" => "a c $d"
  "from . import größe\nb = 1\nfrom m import(c)"  => "größe c"
  "from m import a; b, c = 1, 2"                  => "a"
  "from m import *\nimport a\nimport b from 'm'"  => ""
  "fromage import a\nimportant \{ a } from 'm'"   => ""
  "from m import (a,\ndef total():\n"             => ""
  "import os\n\{ a }\n"                           => ""
}

expect own("from m import a, b\n", "from m import a\n", "").keys() == ["b".bytes]

test "any bytes can follow the start of an import" (rest: List<u8>) {
  for start in ["from ", "from m import (", "import \{"] {
    text = concat([start, rest])
    expect own(text, "", "").all(name => text.contains(name))
  }
}

const importing = "from coupons import discount\n\n\n{cart.solved}"

test "a stub isn't merged again below the candidate's import of its name" {
  var story = passed_with(cart.first, cart.second, cart.solved)
  story.save(importing)
  expect story.text() == importing and story.asides.is_empty()
}

test "a stub goes alongside the candidate's import of its name" {
  story = passed_with(cart.first, cart.second, importing)
  expect story.text() == importing
  expect story.asides.map(aside => aside.contents) == [cart.second.bytes]
}

test "a stub is merged if its name is imported as another" {
  mine = importing.replace("discount", "discount as cut")
  story = passed_with(cart.first, cart.second, mine)
  expect story.text() == "{mine}{cart.stub}" and story.asides.is_empty()
}

// When the candidate imports a name that a stage defines.
type Timing = before_stage | unseen | seen

test "an import stands in for a stub just if it gives the file that name" {
  (form, timing) = (each(forms.Import.all), each(Timing.all))
  stub = each(Text(cart.stub), "\n\nclass discount:\n    pass\n", "\n\ndiscount = None\n")
  mine = "{form.of("discount")}\n\n{cart.solved}"
  passing = if timing is :before_stage { mine } else { Text(cart.solved) }
  var story = passed_with(cart.first, "{cart.first}{stub}", passing)
  if timing is :seen { story.save("# typed\n{cart.solved}{stub}") }
  if timing is not :before_stage { story.save(mine) }

  is_merged = not form.binds and timing is not :seen
  expect story.text() == if is_merged { "{mine}{stub}" } else { mine }
  is_alongside = if form.binds { timing is :before_stage } else { timing is :seen }
  expect story.asides.size == if is_alongside { 1 } else { 0 }
}

test "an import doesn't stand in for a method" {
  mine = "import \{ discount } from 'm';\n{solved_start}"
  var story = passed_cart_with("{mine}}\n")
  story.save("// typed\n{mine}}\n")
  expect story.text() == "// typed\n{mine}{method_stub}}\n" and story.asides.is_empty()
}

test "the exercise's own import doesn't stand in for a stub, though the candidate's does" {
  given = "from library import discount\n\n\n"
  var story = passed_with("{given}{cart.first}", "{given}{cart.second}", "{given}{cart.solved}")
  story.save("# typed\n{given}{cart.solved}")
  expect story.text() == "# typed\n{given}{cart.merged}"
  story.save(importing)
  expect story.text() == importing and story.asides.is_empty()
}

test "an import that a stage adds isn't a definition" {
  added = "from library import total\n"
  var story = passed_with(cart.first, "{added}{cart.first}", cart.solved)
  expect story.text() == "{added}{cart.solved}"
  story.save("# typed\n{added}{cart.solved}")
  story.delete()
  expect story.asides.is_empty()
}
