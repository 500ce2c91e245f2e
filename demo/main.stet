// A properties panel for twelve shapes. The program keeps its own Shapes, shows what they have in
// common, and writes each one's patch back to it, whether that's for an edit, an undo or a redo.
import json { Json }
import multiedit { Edit, Field, KeyedList, Limit, Number, Patch, Selection, Value }

data Effect is Json { id: Text, blur: F64 }

data Shape is Json {
  width: F64,
  opacity: F64,
  radius: F64?,
  tags: List<Text>,
  effects: List<Effect>,
}

// The first eight are cards, and the rest are icons, which have no corners and can't grow as wide.
fn is_icon(id: Int) -> Bool { id >= 8 }

fn shape_for(id: Int) -> Shape {
  shadow = Effect { id: "shadow", blur: 4.0 }
  if is_icon(id) {
    effects: List<Effect> = [Effect { id: "glow", blur: F64(id) }, shadow]
    Shape { width: F64(id * 4), opacity: 0.7, radius: none, tags: ["icon", "ui"], effects }
  } else {
    Shape { width: F64(100 + id * 10), opacity: 0.7, radius: 6.0, tags: ["ui"], effects: [shadow] }
  }
}

fn limits_for(id: Int) -> List<Limit> {
  [
    Limit { at: ["width"], rule: :at_most(Number(if is_icon(id) { 48 } else { 1000 })) },
    Limit { at: ["effects", "*", "blur"], rule: :at_least(Number(0)) },
  ]
}

fn print_rows(parent: Field, total: Int) {
  for field in parent.children {
    label = "{"  ".repeat(field.path.size)}{field.name()}".pad_end(14)
    is_group = not field.children.is_empty()
    state = match field.status {
      :shared(value) => if is_group { "shared" } else { value.text() }
      :mixed => "mixed"
      :partial(_) if is_group => "in {field.holders} of {total}"
      :partial(value) => "{value?.text() else "mixed"}, in {field.holders} of {total}"
    }

    Console.print("{label}{state}")
    print_rows(field, total)
  }
}

fn print_panel(selection: Selection<Int>) {
  Console.print("{selection.size()} shapes selected")
  if selection.view() is some(view) { print_rows(view, selection.size()) }
}

fn edit_all(edit selection: Selection<Int>, edit shapes: List<Shape>, edits: [Edit]) {
  patches = selection.apply(edits) catch refusal {
    Console.print("Refused. {refusal}")
    return
  }

  Console.print("Changed {write_back(edit shapes, patches)} shapes")
}

// A slider sends a nudge on every frame. They share a name, so they make one step.
fn drag(edit selection: Selection<Int>, edit shapes: List<Shape>, gesture: Str, frames: Int) {
  for _ in 0..frames {
    patches = selection.apply([:nudge(["width"], Number(1))], gesture) catch refusal {
      Console.print("Refused. {refusal}")
      return
    }

    _ = write_back(edit shapes, patches)
  }
}

fn undo_or_redo(edit selection: Selection<Int>, edit shapes: List<Shape>, is_redo: Bool = false) {
  step = (if is_redo { selection.redo() } else { selection.undo() }) catch refusal {
    Console.print("Refused. {refusal}")
    return
  }

  match step {
    some(patches) => Console.print("Changed {write_back(edit shapes, patches)} shapes")
    none => Console.print("There's no step to take")
  }
}

// Returns how many of the shapes it changed.
fn write_back(edit shapes: List<Shape>, patches: Map<Int, Patch>) -> Int {
  for id, patch in patches {
    shapes[id] = patch.applied_to(Value.of(shapes[id])).decode<Shape>()
  }

  patches.count((_, patch) => not patch.is_empty())
}

fn main() {
  var shapes = List.filled_by(12, id => shape_for(id))
  var selection = Selection<Int>.new([
    KeyedList { at: ["tags"], key: :itself },
    KeyedList { at: ["effects"], key: :field("id") },
  ])

  for id, shape in shapes { selection.select(id, Value.of(shape), limits_for(id)) }
  print_panel(selection)

  Console.print("\nWiden them by 10")
  edit_all(edit selection, edit shapes, [:nudge(["width"], Number(10))])

  Console.print("\nRaise the opacity by 0.1, and tag them")
  fade_in = Edit.nudge(["opacity"], Number.parse("0.1"))
  edit_all(edit selection, edit shapes, [fade_in, :add(["tags"], :text("final"))])

  Console.print("\nRound their corners")
  edit_all(edit selection, edit shapes, [:set(["radius"], Value.of(12))])
  Console.print("Shape 7 is now {json.encode(shapes[7])}")

  Console.print("\nDeselect the icons")
  for id in 8..12 { selection.deselect(id) }
  print_panel(selection)

  Console.print("\nSomeone else tags shape 8, and we undo twice")
  shapes[8].tags.push("theirs")
  for _ in 0..2 { undo_or_redo(edit selection, edit shapes) }
  Console.print("Shape 7 is now {json.encode(shapes[7])}")
  Console.print("Shape 8 has the tags {shapes[8].tags.join(", ")}")

  Console.print("\nUndo again, and then redo")
  undo_or_redo(edit selection, edit shapes)
  undo_or_redo(edit selection, edit shapes, is_redo: true)
  Console.print("Shape 7 is now {json.encode(shapes[7])}")

  Console.print("\nDrag the width slider for 120 frames, and undo once")
  drag(edit selection, edit shapes, "width drag 1", frames: 120)
  Console.print("Shape 7 is {shapes[7].width} wide")
  undo_or_redo(edit selection, edit shapes)
  Console.print("Shape 7 is {shapes[7].width} wide")
}
