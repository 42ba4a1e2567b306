// Empties each value of a survey or a plan in turn, as an export from a spreadsheet might. The
// files are generated from their types, so a field that's added later is tried too.
import json { Tree }
import ./plan { Plan }
import ./river { River, Survey }

// A value in a file. Its `label` is how a message names it, such as "lots[1].strain".
data Field { path: List<Text> = [], label: Text = "" }

fn fields_inside(tree: Tree, outer: Field = Field {}) -> List<Field> {
  var found = List<Field>()
  match tree {
    :list(items) => for index, item in items {
      field = Field { path: outer.path + ["{index}"], label: "{outer.label}[{index}]" }
      found.append([field] + fields_inside(item, field))
    }
    :object(members) => for index, name in members.names {
      field = Field { path: outer.path + [name], label: "{outer.label}.{name}".trim_prefix(".") }
      found.append([field] + fields_inside(members.values[index], field))
    }
    else => {}
  }

  found
}

fn with_value(take file: Tree, field: Field, value: Tree) -> Text {
  expect file.put_at(field.path, value)
  file.json()
}

// The label of the field that the reader refuses, if it refuses one.
fn refused_field<E>(text: Str, read: fn(Str) fails E | json.Error) -> Text? {
  read(text) catch e {
    return if e is json.Error(error) { error.path } else { none }
  }

  none
}

test "a null is refused anywhere in a survey, except for a barrier" (survey: Survey) {
  file = json.parse(json.encode(survey)).tree()
  for field in fields_inside(file) {
    refused = refused_field(with_value(file, field, :null), text => _ = River.from_json(text))
    expect refused == if field.label.ends_with(".barrier") { none } else { field.label }
  }
}

test "a null is refused anywhere in a plan" (plan: Plan) {
  file = json.parse(json.encode(plan)).tree()
  for field in fields_inside(file) {
    refused = refused_field(with_value(file, field, :null), text => _ = Plan.from_json(text))
    expect refused == field.label
  }
}
