// These try every place in both files. command/refusals.tests has the exact words.
import ./command/inputs { edited, example_client, example_insurers }
import ./history { History }
import ./insurers

fn expect_one_line(error: json.Error, source: [u8]) {
  // A field may be called "line 1".
  message = describe(error, source).replace(`"line 1" isn't allowed here`, "")
  expect message.starts_with("line ") and message.count("line ") == 1
}

test "wherever a slip is made in either file, its message begins with a line and gives no other" {
  slip = each("x", "9", "-", ",", "/", "]", "}", "\n", `"`, `\`, `"line 1": 0,`, `"id": "line 1",`)
  for at in 0..example_client.size {
    source = concat([example_client[..at], slip, example_client[at..]])
    _ = json.decode_strict<History>(source) catch error { expect_one_line(error, source) }
  }

  for at in 0..example_insurers.size {
    source = concat([example_insurers[..at], slip, example_insurers[at..]])
    _ = insurers.parse(source) catch e {
      if e is json.Error(error) { expect_one_line(error, source) }
    }
  }
}

// Adds the field to each object of the file in turn.
fn expect_named(file: [u8], name: Str, read: fn([u8]) fails json.Error | insurers.Problem) {
  for at, byte in file {
    if byte != '{' { continue }

    source = concat([file[..at + 1], json.quote(name), " :\n \"value\",", file[at + 1..]])
    var message = ""
    read(source) catch json.Error(error) { message = describe(error, source) }
    expect message.starts_with("line {file[..at].count(each => each == '\n') + 1}: ")
    expect [name, json.quote(name)].any(shown => {
      (before, some(after)) = message.cut_text(": {shown} isn't allowed here") else return false
      (before + after).count("line ") == 1
    })
  }
}

test "any unknown field, anywhere in either file, is named and has its line given once" (
  ending: Text,
) {
  name = "x{ending}"  // No known field begins with an x.
  changes = `"vehicle_changes": [{"date": "2023-01-01", "vehicle": "Fiesta"}], "protected"`
  client = edited(example_client, `"protected"`, changes)
  expect_named(client, name, source => { _ = json.decode_strict<History>(source) })
  expect_named(example_insurers, name, source => { _ = insurers.parse(source) })
}
