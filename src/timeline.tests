import ./helpers { load_home }

type Pick = Int where 0 <= it < 3

test "a device's state is what a replay of the changes so far leaves" (steps: List<(Pick, Pick)>) {
  known = load_home("", devices: "light a in Hall\nlight b in Hall\nlight c in Hall")
  ids = [0, 1, 2].map(index => DeviceId.at(known.devices, index))
  var model = Map.of_pairs([(ids[0], Value.word("off"))])
  var log = Timeline.new(model), at = Moment.epoch()
  for line, (pick, pause) in steps {
    at += 1s * pause
    log.add(Change { at, device: ids[pick], value: :word("{line}"), line })
  }

  for seen in 0..=steps.size {
    expect ids.all(id => log.state(id, seen) == model.get(id))
    if steps.get(seen) is some((pick, _)) { model[ids[pick]] = :word("{seen}") }
  }
}
