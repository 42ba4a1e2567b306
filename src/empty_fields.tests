// Empties each kind of value in a survey or a plan in turn, as an export from a spreadsheet might.
// The files are generated from their types, so a field that's added later is tried too.
import json { Tree }
import ./plan { Plan }
import ./river { River, Survey }

// A value in a file. Its `label` is how a message names it, such as "lots[1].strain".
data Field { path: List<Text> = [], label: Text = "" }

fn fields_inside(tree: Tree, outer: Field = Field {}) -> List<Field> {
  var found = List<Field>()
  match tree {
    :list(items) => for index, item in items {
      field = Field { path: outer.path + ["{index}"], label: "{outer.label}[{index}]" }
      found.append([field] + fields_inside(item, field))
    }
    :object(members) => for index, name in members.names {
      field = Field { path: outer.path + [name], label: "{outer.label}.{name}".trim_prefix(".") }
      found.append([field] + fields_inside(members.values[index], field))
    }
    else => {}
  }

  found
}

// The last field of each kind, such as a lot's strain. Trying them all is slow in a long file.
fn one_of_each_kind(file: Tree) -> List<Field> {
  Map.of(fields_inside(file), field => (field.kind(), field)).values()
}

fn Field.kind(self) -> List<Text> {
  @path.map(step => if step.to_int() is none { step } else { "item" })
}

fn with_value(take file: Tree, field: Field, value: Tree) -> Text {
  expect file.put_at(field.path, value)
  file.json()
}

// The label of the field that the reader refuses, if it refuses one.
fn refused_field<E>(text: Str, read: fn(Str) fails E | json.Error) -> Text? {
  read(text) catch e {
    return if e is json.Error(error) { error.path } else { none }
  }

  none
}

test "a null is refused anywhere in a survey, except for a barrier" (survey: Survey) {
  file = json.parse(json.encode(survey)).tree()
  for field in one_of_each_kind(file) {
    refused = refused_field(with_value(file, field, :null), text => _ = River.from_json(text))
    expect refused == if field.label.ends_with(".barrier") { none } else { field.label }
  }
}

test "a null is refused anywhere in a plan" (plan: Plan) {
  file = json.parse(json.encode(plan)).tree()
  for field in one_of_each_kind(file) {
    refused = refused_field(with_value(file, field, :null), text => _ = Plan.from_json(text))
    expect refused == field.label
  }
}

fn texts_inside(take file: Tree) -> List<Field> {
  one_of_each_kind(file)
    .filter(field => file.edit_at(field.path, value => value is :text(_)) == true)
}

// These hold a fixed word or a date. Every other text is a name, a strain or a disease.
const fixed_forms = ["upstream", "downstream", "fertility", "issued", "expires", "date"]

fn Field.is_free_text(self) -> Bool { not fixed_forms.any(name => @label.ends_with(".{name}")) }

// Checks each text in a file. `read_back` reads such a file, and writes it again.
fn expect_just_blanks_are_refused(text: Str, read_back: fn(Str) -> Text fails json.Error) {
  file = json.parse(text).tree()
  for field in texts_inside(file) {
    for blank in ["", " ", "\t", "\r", "\n", "\u{a0}", " \r\n\u{a0}\t "] {
      _ = read_back(with_value(file, field, :text(blank))) catch e {
        expect e.path == field.label
        if field.is_free_text() { expect "{e}".contains("blank") }
        continue
      }

      panic("{field.label} was left blank")
    }

    if not field.is_free_text() { continue }

    // The first four look like white space, but they aren't blank here. The next two each share a
    // byte with a no-break space.
    others = ["\u{b}", "\u{c}", "\u{202f}", "\u{200b}", "à", "¡", "\u{0}", " x", "x\n", "\u{a0}x"]
    for other in others {
      edited = with_value(file, field, :text(other))
      expect json.equals(read_back(edited), edited)
    }
  }
}

test "a blank is refused anywhere in a survey, and other text is kept" (survey: Survey) {
  expect_just_blanks_are_refused(
    json.encode(survey),
    text => json.encode(json.decode_strict<Survey>(text)),
  )
}

test "a blank is refused anywhere in a plan, and other text is kept" (plan: Plan) {
  expect_just_blanks_are_refused(json.encode(plan), text => json.encode(Plan.from_json(text)))
}
