// Reads the text file in which a technician describes a model. README.md has the format.
import graph
import ./model { Area, Model, Part, PartId }
import ./names

pub data Mistake { line_number: Int, message: Text }

// A line that isn't blank or a comment. `operands` are the names after its first word.
data Line { number: Int, keyword: Text, operands: List<Text> }

// A `part` or an `area` line, and the lines that follow it up to the next one.
data Block { heading: Line, name: Text, details: List<Line> = [] }

fn Line.mistake(self, message: Str) -> Mistake { Mistake { line_number: @number, message } }

fn Line.one_name(self) -> Text {
  [name] = @operands else fail @mistake("'{@keyword}' takes one name")
  name
}

fn Line.some_names(self) -> List<Text> {
  if @operands.is_empty() { fail @mistake("'{@keyword}' takes one or more names") }
  @operands
}

fn Line.no_names(self) {
  if not @operands.is_empty() { fail @mistake("'{@keyword}' stands alone on its line") }
}

// Returns the position among `blocks` of each one that this line names.
fn Line.resolve(self, blocks: [Block], noun: Str) -> List<Size> {
  @some_names().map(name => {
    blocks.find_where(block => block.name == name) else fail @mistake("there's no {noun} {name}")
  })
}

pub fn parse(text: Str) -> Model {
  lines = split_lines(text)
  if not (lines.first() is some(first) and first.keyword == "model") {
    line_number = lines.first()?.number else 1
    fail Mistake { line_number, message: "a description begins with 'model NAME'" }
  }

  name = lines[0].one_name()
  blocks = split_blocks(lines[1..])
  area_blocks = blocks.filter(block => block.heading.keyword == "area")
  part_blocks = blocks.filter(block => block.heading.keyword == "part")
  if part_blocks.is_empty() { fail lines[0].mistake("{name} has no parts") }

  areas = area_blocks.map(block => parse_area(block, area_blocks))
  var parts = List<Part>()
  for block in part_blocks {
    parts.push(parse_part(block, parts, part_blocks, area_blocks))
  }

  check_removal_order(parts, part_blocks)
  model = Model { name, areas, parts }
  check_inner_parts(model, part_blocks)
  model
}

fn split_lines(text: Str) -> List<Line> {
  var lines = List<Line>()
  for index, line in text.trim_prefix("\u{feff}").lines() {
    number = index + 1
    words = without_comment(line).words().map(word => {
      names.parse(word)
        else fail Mistake { line_number: number, message: "a name can't be '{word}'" }
    })

    keyword = words.first() else continue
    lines.push(Line { number, keyword, operands: words[1..] })
  }

  lines
}

// A comment begins at a # that starts the line, or follows a space or a tab.
fn without_comment(line: Str) -> Str {
  if line.starts_with("#") { return "" }
  line.cut_text(" #").0.cut_text("\t#").0
}

fn split_blocks(lines: [Line]) -> List<Block> {
  var blocks = List<Block>()
  for line in lines {
    match line.keyword {
      "part" | "area" => {
        name = line.one_name()
        if blocks.any(block => block.heading.keyword == line.keyword and block.name == name) {
          fail line.mistake("{line.keyword} {name} is described twice")
        }

        blocks.push(Block { heading: line, name })
      }
      "model" => fail line.mistake("a file describes only one model")
      else => {
        if blocks.is_empty() { fail line.mistake("expected 'part NAME' or 'area NAME'") }
        blocks[blocks.size - 1].details.push(line)
      }
    }
  }

  blocks
}

fn parse_area(block: Block, area_blocks: [Block]) -> Area {
  var area = Area { name: block.name }
  for line in block.details {
    if line.keyword != "next-to" {
      fail line.mistake("an area can only have 'next-to', not '{line.keyword}'")
    }

    for id in line.resolve(area_blocks, "area") { area.next_to.push_unique(area_blocks[id].name) }
  }

  area
}

// `earlier` holds the parts that are described above this one.
fn parse_part(block: Block, earlier: [Part], part_blocks: [Block], area_blocks: [Block]) -> Part {
  var part = Part { name: block.name }, comes_out_in_place = false
  for line in block.details {
    match line.keyword {
      "inside" => {
        if not part.assemblies.is_empty() { fail line.mistake("a part has only one 'inside'") }
        name = line.one_name()
        assembly = earlier.find_where(other => other.name == name)
          else fail line.mistake("there's no part {name} above this one")
        part.assemblies = earlier[assembly].assemblies + [assembly]
      }
      "fits" => {
        if part.fits is not none { fail line.mistake("a part has only one 'fits'") }
        part.fits = line.one_name()
      }
      "at" => for id in line.resolve(area_blocks, "area") {
        part.areas.push_unique(area_blocks[id].name)
      }
      "after" => for id in line.resolve(part_blocks, "part") { part.after.push_unique(id) }
      "destroys" => for id in line.resolve(part_blocks, "part") { part.destroys.push_unique(id) }
      "consumable" => {
        line.no_names()
        part.is_consumable = true
      }
      "in-place" => {
        line.no_names()
        comes_out_in_place = true
      }
      else => fail line.mistake(
        "expected inside, in-place, fits, consumable, at, after or destroys, not '{line.keyword}'"
      )
    }
  }

  if part.assemblies.last() is some(assembly) {
    if not comes_out_in_place { part.after.push_unique(assembly) }
    if part.areas.is_empty() { part.areas = earlier[assembly].areas }
  } else if comes_out_in_place {
    fail block.heading.mistake("{part.name} is 'in-place', but isn't inside anything")
  }

  part
}

fn check_removal_order(parts: [Part], part_blocks: [Block]) {
  order = graph.Graph.of(parts, (edit edges, part) => for id in part.after { edges.add(id) })
  _ = order.reverse_toposort() catch cycle {
    circle = (cycle.nodes + [cycle.nodes[0]]).map(id => parts[id].name).join(" after ")
    fail part_blocks[cycle.nodes[0]].heading.mistake("the removal order is a circle: {circle}")
  }
}

// Unless it's `in-place`, an inner part is only worked on once its assembly is out of the device.
// A line about a part that stays behind would do nothing.
fn check_inner_parts(model: Model, part_blocks: [Block]) {
  for id, block in part_blocks {
    assembly = model.parts[id].assemblies.last() else continue
    if block.details.any(line => line.keyword == "in-place") { continue }
    for line in block.details {
      if line.keyword != "after" and line.keyword != "destroys" { continue }
      named = line.resolve(part_blocks, "part")
      outside = named.first_where(other => not model.holds(assembly, other)) else continue
      fail line.mistake(
        "{block.name} can't name {model.parts[outside].name}, which is outside its assembly:"
          + " put the line on the assembly, {model.parts[assembly].name}"
      )
    }
  }
}
