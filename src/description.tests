import random { Rng }
import ./bench { Bench }

test "a description gives each part its assemblies, areas and removal order" {
  model = parse("""
    # A comment.
    model Phone
    area top
      next-to bottom
    area bottom

    part display  # Another comment.
      fits Glass-5
      at top
      after screws
      destroys screws
    part earpiece
      inside display
    part mesh
      inside earpiece
      in-place
      at bottom
    part screws
      consumable
    """)

  expect model.name == "phone"
  expect model.areas == [Area { name: "top", next_to: ["bottom"] }, Area { name: "bottom" }]
  expect model.parts == [
    Part { name: "display", fits: "glass-5", areas: ["top"], after: [3], destroys: [3] },
    Part { name: "earpiece", assemblies: [0], areas: ["top"], after: [0] },
    Part { name: "mesh", assemblies: [0, 1], areas: ["bottom"] },
    Part { name: "screws", is_consumable: true },
  ]
}

fn random_word(edit rng: Rng) -> Text {
  symbols = ["a", "7", "é", "#", "#", "-", ".", "/", ";", ":", ",", "\"", "\\", "%", "="]
  "x" + List.filled_by(rng.below(5), _ => symbols[rng.below(symbols.size)]).join("")
}

test "every name is read whole, whatever is in it and whatever comment follows" (seed: u32) {
  var rng = random.new(seed)
  (name, area, part) = (random_word(edit rng), random_word(edit rng), random_word(edit rng))
  group = random_word(edit rng)
  lines = ["model {name}", "", "area {area}", "part {part}", "fits {group}", "at {area}"]
  blanks = [" ", "\t", " \t "]
  var text = ""
  for line in lines[..] + ["destroys {part}"] {
    text.add(line)
    if rng.below(2) == 0 {
      if not line.is_empty() or rng.below(2) == 0 { text.add(blanks[rng.below(blanks.size)]) }
      text.add("#{random_word(edit rng)[1..]} {random_word(edit rng)}")
    }

    text.add("\n")
  }

  parts: List<Part> = [Part { name: part, fits: group, areas: [area], destroys: [0] }]
  expect parse(text) == Model { name, areas: [Area { name: area }], parts }
}

test "a file from a Windows editor reads the same" {
  expect parse("\u{feff}model m\r\npart a\r\n") == parse("model m\npart a")
}

// Takes a description with semicolons for line breaks.
fn mistake_in(lines: Str) -> Text {
  _ = parse(lines.replace(";", "\n")) catch e { return "{e.line_number}: {e.message}" }
  "no mistake"
}

test "a mistake is reported with its line" {
  expect mistake_in("") == "1: a description begins with 'model NAME'"
  expect mistake_in(";part a") == "2: a description begins with 'model NAME'"
  expect mistake_in("model my phone") == "1: 'model' takes one name"
  expect mistake_in("model m") == "1: m has no parts"
  expect mistake_in("model m;part a;model n") == "3: a file describes only one model"
  expect mistake_in("model m;after a") == "2: expected 'part NAME' or 'area NAME'"
  expect mistake_in("model m;part -a") == "2: a name can't be '-a'"
  expect mistake_in("model m;part a;part A") == "3: part a is described twice"
  expect mistake_in("model m;part a;after") == "3: 'after' takes one or more names"
  expect mistake_in("model m;part a;destroys b") == "3: there's no part b"
  expect mistake_in("model m;part a;at top") == "3: there's no area top"
  expect mistake_in("model m;part a;inside a") == "3: there's no part a above this one"
  expect mistake_in("model m;part a;part b;inside a;inside a") == "5: a part has only one 'inside'"
  expect mistake_in("model m;part a;fits x;fits y") == "4: a part has only one 'fits'"
  expect mistake_in("model m;part a;consumable no") == "3: 'consumable' stands alone on its line"
  expect mistake_in("model m;part a;in-place") == "2: a is 'in-place', but isn't inside anything"
  expect mistake_in("model m;area x;at x;part a") == "3: an area can only have 'next-to', not 'at'"
  expect mistake_in("model m;part a;before a").starts_with("3: expected inside, ")
}

test "a removal order that nobody could follow is refused" {
  expect mistake_in("model m;part a;after a") == "2: the removal order is a circle: a after a"
  expect mistake_in("model m;part a;after b;part b;after c;part c;after a")
    == "2: the removal order is a circle: a after b after c after a"
  expect mistake_in("model m;part a;after b;part b;inside a")
    == "2: the removal order is a circle: a after b after a"
}

test "an inner part may only name what its own assembly holds, unless it's in-place" {
  lid = "model m;part fan;part lid;part mic;inside lid;part cam;inside lid;part lens;inside cam"
  rest = "part ring;inside cam;part coat;inside ring"
  (keyword, outside) = (each("after", "destroys"), each("fan", "lid", "mic"))
  expect mistake_in("{lid};{keyword} cam ring coat;destroys lens;{rest}") == "no mistake"
  expect mistake_in("{lid};{keyword} {outside};in-place;{rest}") == "no mistake"
  expect mistake_in("{lid};{keyword} coat {outside};{rest}")
    == "10: lens can't name {outside}, which is outside its assembly:"
      + " put the line on the assembly, cam"
}

test "a description is refused just when a line that isn't for in-place work would do nothing" (
  seed: u32,
) {
  var rng = random.new(seed)
  size = rng.between(2, 7)
  on = Bench.scrambled(edit rng, size)
  in_vain = on.all().flat_map(n => on.named_in_vain(n).map(other => "p{n} can't name p{other},"))
  text = on.literal_description("m")
  _ = parse(text) catch mistake {
    expect in_vain.any(start => mistake.message.starts_with(start))
    named = text.lines()[mistake.line_number - 1].words().last() else panic("it has words")
    expect mistake.message.contains("name {named},")
    return
  }

  expect in_vain == []
}

table Keyword | text: Str {
  part_line   | "part"
  area        | "area"
  next_to     | "next-to"
  inside      | "inside"
  in_place    | "in-place"
  at          | "at"
  after       | "after"
  destroys    | "destroys"
}

type Word = a | b | c

test "any lines give a model or a mistake on one of them" (lines: List<(Keyword, Word?)>) {
  var text = "model m\npart a"
  for (keyword, word) in lines { text.add("\n{keyword.text} {word?.name else ""}") }
  _ = parse(text) catch mistake {
    expect 1 <= mistake.line_number <= lines.size + 2
    return
  }
}
