// A source that comes back, with the spellings that each of its references may be given.
import system
import ./baseline { Baseline }
import ./changes { Mention }
import ./office { Office }
import ./plan { Folder }
import ./project { Source }
import ./references { Reference, Use }
import ./rewrite { add_font_folder, between }
import ./search { Origin }
import ./tokens

pub data Draft {
  text: List<u8>,
  slots: List<Slot> = [],
  needs: List<Need> = [],  // References that are alike share one.
}

// The string of a reference, or the font command, which has no need.
pub data Slot { start: Size, end: Size, line: Int, need: Size? }

pub data Need { use: Use, goal: Goal, original: Spelling?, engraver: Spelling }

// What a reference has to reach in the office.
pub type Goal =
  | one_of(paths: List<Text>)  // Only a font folder may differ from one score to another.
  | built_in
  | anything  // It, or its file, has been listed.

// A name, and the string that says it, with its quotes.
pub data Spelling { name: Text, string: List<u8> }

// What the returned project's files and its fonts/ stand for in the office.
pub data Counterparts { files: Map<Text, Text>, font_folder: Text? }

// How a source's original finds its files.
pub data Habits {
  files: Map<Text, List<Habit>> = Map(),  // by the path that they reach
  font_folders: List<Habit> = [],
  got_font_command: Bool = false,  // Gathering added it.
}

pub data Habit { reference: Reference, string: List<u8>, paths: List<Text> }

pub fn Habits.new(original: Source, baseline: Baseline) -> Habits {
  plan = baseline.plan
  var habits = Habits { got_font_command: rewrite.adds_font_command(original, plan.places) }
  for link in original.links {
    reference = link.reference
    string = original.bytes[reference.start..reference.end]
    match link.target {
      :file(id) => {
        path = plan.project.files[id].path
        habits.files.get_or_insert(path, []).push(Habit { reference, string, paths: [path] })
      }
      :font_folder => {
        paths = baseline.office.reach_all(reference.name, :font_folder, original.origins)
        habits.font_folders.push(Habit { reference, string, paths })
      }
      :built_in | :unresolved => {}
    }
  }

  habits
}

pub fn Draft.new(
  text: [u8],
  mentions: [Mention],
  habits: Habits,
  counterparts: Counterparts,
) -> Draft {
  command = added_font_command(text, mentions, habits)
  var slots = List<Slot>(), needs = Map<Need, Size>(), counts = Map<changes.Aim, Size>()
  for mention in mentions {
    Reference { start, end, .. } = mention.reference
    if command is some(slot) and slot.start < start < slot.end {
      slots.push(slot)
      continue
    }

    edit count = counts.get_or_insert(mention.aim, 0)
    need = need_of(mention, text[start..end], count, habits, counterparts)
    count += 1
    number = needs.get_or_insert(need, needs.size)
    slots.push(Slot { start, end, line: mention.line, need: number })
  }

  Draft { text, slots, needs: needs.keys() }
}

// `earlier` counts the references before this one that have the same aim.
fn need_of(
  mention: Mention,
  string: [u8],
  earlier: Size,
  habits: Habits,
  counterparts: Counterparts,
) -> Need {
  engraver = Spelling { name: mention.reference.name, string }
  var need = Need { use: mention.reference.use, goal: :anything, original: none, engraver }
  match mention.aim {
    :file(name) => if counterparts.files.get(name) is some(path) {
      need.goal = :one_of([path])
      if habits.files.get(path) is some(own) { need.adopt(own, earlier, mention.reference) }
    }
    :font_folder(_) => {
      need.goal = :one_of(if counterparts.font_folder is some(path) { [path] } else { [] })
      need.adopt(habits.font_folders, earlier, mention.reference)
    }
    :built_in => need.goal = :built_in
    :unresolved => {}
  }

  need
}

// The original's spellings are used in order, and the last repeats.
fn Need.adopt(edit self, habits: [Habit], earlier: Size, reference: Reference) {
  habit = habits.get(min(earlier, habits.size - 1)) else return
  @goal = :one_of(habit.paths)

  // LilyPond and Scheme read a backslash differently.
  name = habit.reference.name
  is_alike = habit.reference.language == reference.language
  @original = if is_alike { Spelling { name, string: habit.string } } else { quoted(name) }
}

// The engraver may have written above the command, or removed it and kept one of the original's.
fn added_font_command(text: [u8], mentions: [Mention], habits: Habits) -> Slot? {
  if not habits.got_font_command { return none }

  // If fonts/ has been made a link that leads out, the command is there though it wasn't followed.
  adding = mentions.filter(mention => {
    Reference { use, name, .. } = mention.reference
    mention.aim is :font_folder(_) or (use == :font_folder and name == Folder.fonts.name)
  })

  first = try adding.first()
  end = first.reference.end + ")".size
  start = try Size.of(end - add_font_folder.size)
  if not text[start..].starts_with(add_font_folder) { return none }
  if start != tokens.text_start(text) and adding.size <= habits.font_folders.size { return none }
  Slot {
    start,
    end: if text.get(end) == ' ' { end + 1 } else { end },
    line: first.line,
    need: none,
  }
}

fn quoted(name: Str) -> Spelling {
  escaped = name.replace(`\`, `\\`).replace(`"`, `\"`).replace("\n", `\n`)
  Spelling { name, string: system.raw_name_bytes("\"{escaped}\"") }
}

// Returns the first spelling that reaches the goal, in each way that the source will be read.
pub fn Need.choose(self, office: Office, origins: [Origin]) -> Spelling? {
  for spelling in @spellings() {
    if origins.all(origin => @goal.accepts(office.reach(spelling.name, @use, origin)?.path)) {
      return spelling
    }
  }

  none
}

fn Need.spellings(self) -> List<Spelling> {
  var spellings = List<Spelling>()
  if @original is some(original) { spellings.push(original) }
  spellings.push(@engraver)
  if @goal is :one_of([path]) { spellings.push(quoted(path)) }
  spellings
}

pub fn Goal.accepts(self, reached: Text?) -> Bool {
  match self {
    :one_of(paths) => reached is some(path) and paths.has(path)
    :built_in => reached is none
    :anything => true
  }
}

// `chosen` has a spelling for each need.
pub fn Draft.fill(self, chosen: [Spelling]) -> List<u8> {
  claim result
    == through_last_slot(@text, @slots, chosen) + between(@text, end_of(@slots), @text.size)

  var text = List<u8>(), copied: Size = 0
  for slot in @slots {
    text.extend(@text[copied..slot.start])
    if slot.need is some(need) { text.extend(chosen[need].string) }
    copied = slot.end
  }

  text.extend(@text[copied..])
  text
}

// The text with each slot replaced, and every other byte as the engraver left it.
spec fn through_last_slot(text: [u8], slots: [Slot], chosen: [Spelling]) -> [u8] {
  slot = slots.last() else return []
  earlier = slots[..slots.size - 1]
  through_last_slot(text, earlier, chosen)
    + between(text, end_of(earlier), slot.start)
    + if slot.need is some(need) and chosen.get(need) is some(spelling) {
      spelling.string
    } else {
      []
    }
}

spec fn end_of(slots: [Slot]) -> Int { slots.last()?.end else 0 }
