// Long runs of random actions, each of which is compared with the teacher's model.
import random
import server/scenarios { power_loss, wait }
import ../driver { escape }
import ../storage
import ../teacher { Contents, Register, Teacher }
import ./desk { Desk, contents_of }
import ./machine { class_file, on_machine, open_window, saved_book }

test "after each of a long run of changes, the file holds what the teacher did" (seed: u64)
    with scenarios {
  on_machine(() => {
    var rng = random.new(seed), teacher = Teacher.new(Register.new())
    window = open_window()
    for _ in 0..150 {
      window.type_text(teacher.act(edit rng) + escape)
      wait(1s)
      expect Contents.of(saved_book()) == teacher.register.contents()
    }

    power_loss()
    expect Contents.of(saved_book()) == teacher.register.contents()
  })
}

test "two windows, their file and slips agree with the model, through full disks and power cuts" (
  seed: u64,
) with desk {
  run_as_written()  // The model has to know which saves fail.
  var rng = random.new(seed), saved: Register? = none, at = 0
  var desks = [Desk.open(saved), Desk.open(saved)]
  for _ in 0..150 {
    if rng.chance(0.1) { at = 1 - at }
    is_disk_full = rng.chance(0.1)
    Disk.free_bytes = if is_disk_full { 0 } else { 1_000_000 }
    desks[at].act(edit rng, edit saved, is_disk_full)
    if not is_disk_full and rng.chance(0.05) { desks[rng.below(2)].export(saved) }
    if rng.chance(0.02) {
      Disk.restart(rng.below(9))
      desks = [Desk.open(saved), Desk.open(saved)]
    }

    expect storage.open(class_file).1.map(book => Contents.of(book)) == contents_of(saved)
  }
}

test "each import does just what its preview and the model say, or nothing, among other changes" (
  seed: u64,
) with desk {
  run_as_written()  // The model has to know which saves fail.
  var rng = random.new(seed), saved: Register? = none
  var desks = [Desk.open(saved), Desk.open(saved)]
  for _ in 0..20 {
    for _ in 0..3 { desks[0].act(edit rng, edit saved, false) }
    if rng.chance(0.1) { desks[1].act(edit rng, edit saved, false) }
    offer = desks[0].preview(edit rng, saved) else continue

    // The other window's first action may only make it catch up.
    if rng.chance(0.2) {
      for _ in 0..2 { desks[1].act(edit rng, edit saved, false) }
    }

    is_disk_full = rng.chance(0.1)
    Disk.free_bytes = if is_disk_full { 0 } else { 1_000_000 }
    if rng.chance(0.1) {
      desks[0].press(escape)
    } else {
      desks[0].accept(offer, edit saved, is_disk_full)
    }

    Disk.free_bytes = 1_000_000
    expect storage.open(class_file).1.map(book => Contents.of(book)) == contents_of(saved)
  }
}
