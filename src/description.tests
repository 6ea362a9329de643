import ./samples { example_text }

// Returns what's wrong with the example once `before` has been changed to `after`.
fn complaint(before: Str, after: Str) -> Text {
  expect example_text.contains(before)
  _ = Description.read(example_text.replace(before, after)).rig() catch e { return e.message }
  "nothing"
}

test "figures are converted to metres and newtons" {
  rig = Description.read(example_text).rig()
  expect rig.survey == Survey {
    speed: 4.5,
    cross_current: 0.3,
    top_speed: 10.0,
    spacing: 100.0,
    spacing_tolerance: 1.0,
  }

  expect rig.joints[0] == Joint { name: "port quarter", fixed_at: vec2(0.0, -18.0) }
  expect rig.joints[4] == Joint { name: "port deflector", drag_area: 3.6, lift_area: -13.5 }
  expect rig.joints[5].lift_area == 13.5
  expect rig.joints[rig.streamers[1].head] == Joint { name: "S2", drag_area: 0.4 }
  expect rig.streamers[1].length == 4000.0 and rig.streamers[1].tail_drag_area == 0.5
  expect rig.ropes[0] == Rope {
    name: "port tow",
    from: 0,
    to: 4,
    cable: Cable {
      diameter: 0.032,
      normal_drag: 1.2,
      skin_drag: 0.02,
      stiffness: 4e7,
      min_tension: 1200.0,
      working_load: 120_000.0,
    },
    payout: :winched(Winch.new(2, 800, 480)),
  }

  expect rig.ropes[6].payout == :fixed(60) and rig.ropes[6].cable.min_tension == 1500.0
}

test "a length has to suit its drum" {
  expect complaint("480", "481") == "the length of port tow isn't a whole number of marks"
  expect complaint("480", "802") == "the length of port tow is more than its drum holds"
  expect complaint("480", "800") == "nothing"
}

test "a length may equal its drum's least, and can't be under it" {
  drum = `"capacity_m": 800`
  expect complaint(drum, `"least_m": ` + each("0.001", "479.999", "480") + ", " + drum) == "nothing"
  expect complaint(drum, `"least_m": ` + each("480.001", "801", "9e15") + ", " + drum)
    == "the length of port tow is less than its drum's least_m"
  expect complaint(drum, `"least_m": 0, ` + drum) == `"ropes[0].drum.least_m": must be more than 0`
}

test "the parts have to make one rig" {
  expect complaint(`"name": "lead-in 2"`, `"name": "S1"`) == "the name S1 is used twice"
  expect complaint(`"to": "S3"`, `"to": "S9"`)
    == "lead-in 3 leads to S9, which isn't a tow point, deflector, junction or streamer"
  expect complaint(`"from": "S1"`, `"from": "S2"`) == "spreader 1-2 has both ends on S2"
  expect complaint(`"cable": "streamer"`, `"cable": "gel"`)
    == "S1 is made of gel, which isn't in cables"
  expect complaint(`"ropes"`, `"junctions": [{"name": "float"}], "ropes"`)
    == "no ropes join float to the ship"
  expect complaint(`"min_tension_kn": 1.5`, `"min_tension_kn": 50`)
    == "the minimum tension of spreader has to be below its working load"

  var lonely = Description.read(example_text)
  lonely.streamers.truncate(1)
  expect lonely.rig() fails Mistake { message: "a spread needs at least two streamers" }
}

test "a minimum tension may be 0.01 kN and no less, whether it's given or the default" {
  expect complaint(`"min_tension_kn": 1.5`, `"min_tension_kn": 0.01`) == "nothing"
  expect complaint(`"min_tension_kn": 1.5`, `"min_tension_kn": 0.009999999999999998`)
    == "the minimum tension of spreader has to be at least 0.01 kN"
  expect complaint(`"working_load_kn": 40`, `"working_load_kn": 1`) == "nothing"
  expect complaint(`"working_load_kn": 40`, `"working_load_kn": 0.9999999999999999`)
    == "the minimum tension of streamer has to be at least 0.01 kN"
}

test "a working load may be 1,000,000 kN and no more" {
  expect complaint(`"working_load_kn": 90`, `"working_load_kn": 1000000`) == "nothing"
  expect complaint(`"working_load_kn": 90`, `"working_load_kn": 1000000.0000000001`)
    == "the working load of lead-in can't be over 1,000,000 kN"
}

test "a cable that nothing is made of is held to those limits too" {
  var described = Description.read(example_text)
  described.cables["spare"] = CableEntry { ..described.cables["lead-in"], working_load_kn: 2e6 }
  expect described.rig() fails Mistake {
    message: "the working load of spare can't be over 1,000,000 kN",
  }
}

test "a bad figure is reported with its place" {
  expect complaint("4.5", "0") == `"speed_knots": must be more than 0`
  expect complaint("0.3", "1e999") == `"cross_current_knots": is out of range`
  expect complaint("480", "-2") == `"ropes[0].length_m": must be more than 0`
  expect complaint("480", "480.0001")
    == `"ropes[0].length_m": must have at most 3 digits after the point`
  expect complaint("port tow", each(" ", `port\ntow`, `port\u001b`))
    == `"ropes[0].name": has to be one line of text, and not blank`
  expect complaint("spacing_m", "spacing")
    == "line 4: spacing isn't allowed here. Did you mean spacing_m?"
}

test "a damaged file is read or refused, and never panics" (position: u16, new_byte: u8?) {
  var source = copy example_text.bytes
  index = Int(position) % source.size
  if new_byte is some(byte) { source[index] = byte } else { source.truncate(index) }
  _ = Description.read(source).rig() catch e { expect not e.message.is_empty() }
}

// A name goes into the plan as it is. These ranges are from the XML standard.
test "every character that a name may have is one that XML allows" {
  for code in u32(0)..=0x10FFFF {
    char = Char.of(code) else continue
    if is_name("S{char}") {
      expect code is 0x20..=0xD7FF | 0xE000..=0xFFFD | 0x10000..=0x10FFFF
    }
  }
}

fn with_envelope(fields: Str) -> Text { `"envelope": {` + fields + `}, "cables"` }

fn pairs(speeds: Str, currents: Str) -> Text {
  `"speed_knots": ` + speeds + `, "cross_current_knots": ` + currents
}

fn envelope_complaint(fields: Str) -> Text { complaint(`"cables"`, with_envelope(fields)) }

test "an envelope is read in tenths, and its tolerance defaults to the rig's" {
  (field, spacing_tolerance) = each(("", 1.0), (`, "spacing_tolerance_m": 2.5`, 2.5))
  source =
    example_text.replace(`"cables"`, with_envelope(pairs("[4.2, 5]", "[-0.5, 0.30]") + field))
  expect Description.read(source).rig().survey.envelope == Envelope {
    low: Point { speed: 42, current: -5 },
    high: Point { speed: 50, current: 3 },
    spacing_tolerance,
  }
}

test "an envelope needs two pairs, each in tenths from low to high" {
  bad = each("[4.3, 4.2]", "[4.25, 4.8]", "[4.2, 4.81]", "[4.2]", "[4, 5, 6]", "[]", "4", "null")
  expect envelope_complaint(pairs(bad, "[0, 0]")).contains("envelope")
  expect envelope_complaint(pairs("[4, 4]", bad)).contains("envelope")
}

test "a pair that's missing or misspelled is blamed on the envelope" {
  fields = each(
    "",
    `"speed_knots": [4, 5]`,
    `"cross_current_knots": [0, 1]`,
    `"speed_knots": [4, 5], "cross_current": [0, 1]`,
    `"speed_knot": [4, 5], "cross_current_knots": [0, 1]`,
  )
  expect envelope_complaint(fields).contains("envelope")
}

test "an envelope's speeds may run from 0.1 knots to the top speed, and no further" {
  expect envelope_complaint(pairs("[0.1, 10]", "[0, 0]")) == "nothing"
  expect envelope_complaint(pairs(each("[0, 5]", "[-9e17, 5]", "[5, 10.1]"), "[0, 0]"))
    == "the envelope's speeds have to be from 0.1 knots to the top speed"
}

test "an envelope may have 1,000 points and no more" {
  expect envelope_complaint(pairs("[0.1, 10]", "[-0.4, 0.5]")) == "nothing"
  expect envelope_complaint(pairs("[4, 4]", "[-50, 49.9]")) == "nothing"
  (speeds, currents) =
    each(("[4, 4]", "[-50, 50]"), ("[0.1, 9.1]", "[0, 1]"), ("[0.1, 10]", "[-9e17, 9e17]"))
  expect envelope_complaint(pairs(speeds, currents)) == "the envelope can't have over 1,000 points"
}

test "an envelope's tolerance may equal the rig's, and can't be under it" {
  fields = pairs("[4, 5]", "[0, 1]") + `, "spacing_tolerance_m": `
  expect envelope_complaint(fields + "1") == "nothing"
  expect envelope_complaint(fields + "0.9999999999999999")
    == "the envelope's spacing tolerance can't be under the rig's"
  expect envelope_complaint(fields + each("0", "-1", "1e999")).contains("envelope")
}
