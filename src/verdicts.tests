// Compares the rulings with a slow model, which follows what happened to each preview and never
// looks at a fingerprint.
import system { FileTime }
import ./batch { OriginalFile, Preview }
import ./survey { Found }

// Deletions are listed twice to make long runs of them likelier. A preview is renamed inside its
// shoot's folder, and moved out of it.
type Fate = deleted | also_deleted | left | renamed | moved | cut_short | never_arrived

// Where the editor puts a favorite.
type Place = before_shoots | after_shoots | top | subfolder | similar_name | other_shoot

data Story {
  crops: [Fate; 2],
  has_two_crops: Bool,
  favorites: Place = :before_shoots,
  is_copied: Bool = false,  // what stays in the shoot's folder has a copy among the favorites
  is_spared: Bool = false,
}

data ShootStory { originals: Stories, is_shoot_confirmed: Bool, is_tail_confirmed: Bool }
type Stories = List<Story> where 1 <= it.size <= 5
type Shoots = List<ShootStory> where 1 <= it.size <= 3

fn Story.fates(self) -> List<Fate> {
  copy @crops[..if @has_two_crops { 2 } else { 1 }]
}

fn ShootStory.fates(self) -> List<Fate> { @originals.flat_map(original => original.fates()) }

table Place.folder(self, shoot: Int) -> Text {
  :before_shoots | _ => "best"
  :after_shoots  | _ => "winners"
  :top           | _ => "."
  :subfolder     | _ => "shoot{shoot}/best"
  :similar_name  | _ => "shoot{shoot}-done"
  :other_shoot   | _ => "shoot{(shoot + 1) % 3}"
}

// The editor's files are in order of name.
data Scene { sent: Batch, files: List<Found>, confirmed: Confirmations }

fn judge_story(story: [ShootStory], are_files_confirmed: Bool, is_partial: Bool) -> List<Verdict> {
  Scene { sent, files, confirmed } = act_out(story, are_files_confirmed, is_partial)
  judge(sent, Returned(sent, files), confirmed).map(ruling => ruling.verdict)
}

fn act_out(story: [ShootStory], are_files_confirmed: Bool, is_partial: Bool) -> Scene {
  var shoots = List<Shoot>(), files = List<Found>(), spared = Set<Text>()
  var confirmed = Confirmations { files: if are_files_confirmed { ["."] } else { [] }, is_partial }
  for number, shoot in story {
    folder = "shoot{number}"
    if shoot.is_shoot_confirmed { confirmed.shoots.push(folder) }
    if shoot.is_tail_confirmed { confirmed.tails.push(folder) }

    var originals = List<Original>()
    for index, original in shoot.originals {
      name = "{number}-{index}"
      if original.is_spared { spared.add("{folder}/{name}") }
      var previews = List<Preview>()
      for crop, fate in original.fates() {
        path = "{folder}/{name}@{crop}.jpg"
        previews.push(Preview { path, fingerprint: path, has_arrived: fate is not :never_arrived })
        new_name = "new{files.size}.jpg"
        match fate {
          :left => files.push(Found { path, size: 9, fingerprint: path })
          :renamed => files.push(Found { path: "{folder}/{new_name}", size: 9, fingerprint: path })
          :cut_short => files.push(Found { path, size: 1, fingerprint: "part" })
          :moved | :deleted | :also_deleted | :never_arrived => {}
        }

        if fate is :moved or (original.is_copied and fate is :left | :renamed) {
          favorite = names.join(original.favorites.folder(number), new_name)
          files.push(Found { path: favorite, size: 9, fingerprint: path })
        }
      }

      raw = OriginalFile {
        path: "{folder}/{name}.CR2",
        size: 9,
        modified: FileTime.from_seconds(0),
      }

      originals.push(Original { name, files: [raw], previews })
    }

    shoots.push(Shoot { folder, originals })
  }

  sent = Batch { sent_at: Moment.epoch(), shoots, spared }
  Scene { sent, files: files.sorted_by(file => file.path), confirmed }
}

// Walks back from the end of these shoots, and lists each missing preview's (shoot, original).
fn model_tail(story: [ShootStory], first: Size, last: Size) -> List<(Int, Int)> {
  var run = List<(Int, Int)>()
  for number in reverse first..last + 1 {
    stop: Fate = if story[number].fates().has(:left) { :left } else { :renamed }
    for index, original in reverse story[number].originals {
      for fate in original.fates().reversed() {
        if fate == stop { return run }
        if fate is :deleted | :also_deleted | :cut_short { run.push((number, index)) }
      }
    }
  }

  run
}

fn model_verdict(
  story: [ShootStory],
  number: Size,
  index: Size,
  are_files_confirmed: Bool,
) -> Verdict {
  shoot = story[number]
  fates = shoot.originals[index].fates()
  if fates.any(fate => fate is :left | :renamed | :moved | :cut_short) { return :kept }
  if fates.has(:never_arrived) { return :undelivered }

  if shoot.fates().any(fate => fate is :left | :renamed) {
    for run in [model_tail(story, number, number), model_tail(story, 0, story.size - 1)] {
      if run.size >= 3 and run.has((number, index)) and not shoot.is_tail_confirmed {
        return :waiting(:missing_tail)
      }
    }
  } else if not shoot.is_shoot_confirmed {
    return :waiting(:missing_shoot)
  }

  is_damaged = story.any(other => other.fates().has(:cut_short))
  if is_damaged and not are_files_confirmed { :waiting(:unknown_files) } else { :rejected }
}

test "the rulings match the model" (story: Shoots, are_files_confirmed: Bool, is_partial: Bool) {
  var expected = List<Verdict>()
  for number, shoot in story {
    for index in 0..shoot.originals.size {
      expected.push(model_verdict(story, number, index, are_files_confirmed))
    }
  }

  if not is_partial
      and expected.any(verdict => verdict is :waiting(:missing_shoot | :missing_tail)) {
    for edit verdict in expected {
      if verdict is :rejected { verdict = :waiting(:lost_favorites) }
    }
  }

  for at, original in story.flat_map(shoot => shoot.originals) {
    if not original.is_spared { continue }

    if expected[at] is :waiting(doubt) { expected[at] = :spared(doubt) }
    if expected[at] is :rejected { expected[at] = :spared(none) }
  }

  expect judge_story(story, are_files_confirmed, is_partial) == expected
}

test "sparing changes no other original's verdict" (
  story: Shoots,
  are_files_confirmed: Bool,
  is_partial: Bool,
) {
  Scene { sent, files, confirmed } = act_out(story, are_files_confirmed, is_partial)
  unspared = Batch { ..sent, spared: Set() }
  before = judge(unspared, Returned(unspared, files), confirmed)
  for at, ruling in judge(sent, Returned(sent, files), confirmed) {
    if ruling.is_spared {
      expect ruling.verdict is not :rejected | :waiting(_)
    } else {
      expect ruling == before[at]
    }
  }
}

test "nothing is rejected in a shoot that the copy never reached, unless it's confirmed" (
  story: Shoots,
) {
  Scene { sent, files, confirmed } = act_out(story, are_files_confirmed: true, is_partial: true)
  for count in 0..=files.size {
    copied = files[..count]
    for ruling in judge(sent, Returned(sent, copied), confirmed) {
      if ruling.verdict is :rejected and not confirmed.shoots.has(ruling.shoot) {
        expect copied.any(file => file.path.starts_with("{ruling.shoot}/"))
      }
    }
  }
}

test "wherever she put her favorites, a copy that's in doubt costs her none of them" (
  story: Shoots,
) {
  Scene { sent, files, confirmed } = act_out(story, are_files_confirmed: true, is_partial: false)
  keepers = Set.of(files.filter_map(file => file.fingerprint))
  for count in 0..=files.size {
    rulings = judge(sent, Returned(sent, files[..count]), confirmed)
    if not rulings.any(ruling => ruling.verdict is :waiting(_)) { continue }

    for ruling in rulings {
      if ruling.original.previews.any(preview => keepers.has(preview.fingerprint)) {
        expect ruling.verdict is not :rejected
      }
    }
  }
}

test "a copy that breaks off three or more previews from the end rejects nothing" {
  copied = each(0..=9)
  story = List.filled_by(3, number => ShootStory {
    originals: List.filled_by(4, index => {
      fate: Fate = if number * 4 + index < copied { :left } else { :deleted }
      Story { crops: [fate, fate], has_two_crops: false }
    }),
    is_shoot_confirmed: false,
    is_tail_confirmed: false,
  })

  expect not judge_story(story, are_files_confirmed: false, is_partial: true).has(:rejected)
}
