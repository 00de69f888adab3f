// A plain model of a studio's shots and reviews, which follows any history of commands.
import server/scenarios { power_loss, run_command }
import /src/fixtures { Length }
import /src/main { ok, rows_of, with_tool }
import ./store { store_file, store_files }

pub type Key = a | b | c
pub type Review = r1 | r2 | r3
pub type SidePages = Size where it <= 3

pub type Action =
  | set(Key, Length)
  | remove(Key)
  | snapshot(Review, is_protected: Bool)
  | restore(Review, Key?)
  | unprotect(Review)
  | drop(Review)
  | set_limit(SidePages)
  | power_loss

pub type Actions = List<Action> where it.size <= 16

pub data Reviewed { shots: Map<Text, Text>, listing: Text, is_protected: Bool }

// What the coordinators expect to see: each shot's words, and each review's whole listing.
pub data Studio {
  limit: Size,
  shots: Map<Text, Text> = Map(),
  reviews: Map<Text, Reviewed> = Map(),
}

// Returns the lines of a diff, with single spaces between their words.
fn model_diff(before: Map<Text, Text>, after: Map<Text, Text>) -> List<Text> {
  var lines = List<Text>(), added = 0, removed = 0, changed = 0
  for name in ["a", "b", "c"] {
    if before.get(name) == after.get(name) { continue }
    if not before.has(name) {
      added += 1
      lines.push("{name} added")
    } else if not after.has(name) {
      removed += 1
      lines.push("{name} removed")
    } else {
      changed += 1
      (was, now) = (before[name].words().list(), after[name].words().list())
      for (at, field) in [(1, "frames"), (2, "note")] {
        if was[at] != now[at] { lines.push("{name} changed {field} {was[at]} {now[at]}") }
      }
    }
  }

  if not lines.is_empty() { lines.insert(0, "shot change field before after") }
  lines + ["{added} added, {removed} removed, {changed} changed"]
}

fn unpadded(output: Str) -> List<Text> { output.lines().map(line => line.words().list().join(" ")) }

// Tries an edit that should leave the `wanted` shots, and then runs it. Forgets the reviews that it
// says were given up.
fn Studio.run_edit(edit self, command: Str, wanted: Map<Text, Text>, source: Str? = none) {
  before = store_files()
  tried = run_command("{command} --dry-run")
  expect store_files() == before

  outcome = run_command(command)
  if outcome.exit_code == 4 {
    expect store_files() == before and tried == outcome
    expect source is not none or @reviews.any((_, review) => review.is_protected)
    return
  }

  expect outcome.exit_code == 0
  var foretold = model_diff(@shots, wanted), printed = unpadded(outcome.stdout)
  if source is not none { expect printed.remove(0) == foretold.last() }
  for line in printed {
    name = line.trim_prefix("gave up ").trim_suffix(" to make room")
    victim = @reviews.swap_remove(name)
    expect victim?.is_protected == false and source != name
    foretold.push("would give up {name} to make room")
  }

  expect tried.exit_code == 0 and unpadded(tried.stdout) == foretold
  @shots = wanted
}

fn Studio.shrink(edit self, pages: Size) {
  before = store_files()
  outcome = run_command("shrink {pages}")
  if outcome.exit_code == 4 {
    expect store_files() == before and @reviews.any((_, review) => review.is_protected)
    return
  }

  expect outcome.exit_code == 0
  for line in outcome.stdout.lines() {
    victim = @reviews.swap_remove(line.trim_prefix("gave up ").trim_suffix(" to make room"))
    expect victim?.is_protected == false
  }

  @limit = pages
}

pub fn Studio.act(edit self, action: Action, step: Int) {
  var wanted = copy @shots
  match action {
    :set(key, length) => {
      note = "x".repeat(length.bytes)
      wanted[key.name] = "{key.name} {step} {note}"
      @run_edit("set {key.name} --frames {step} --note {note}", wanted)
    }
    :remove(key) => if wanted.swap_remove(key.name) is not none {
      @run_edit("remove {key.name}", wanted)
    }
    :restore(review, none) => if @reviews.get(review.name) is some(source) {
      @run_edit("restore {review.name} --all", source.shots, review.name)
    }
    :restore(review, some(key)) => if @reviews.get(review.name) is some(source) {
      match source.shots.get(key.name) {
        some(words) => wanted[key.name] = words
        none => if wanted.swap_remove(key.name) is none { return }
      }

      @run_edit("restore {review.name} {key.name}", wanted, review.name)
    }
    :snapshot(review, is_protected) => if not @reviews.has(review.name) {
      _ = ok("snapshot {review.name} {if is_protected { "--protect" } else { "" }}")
      @reviews[review.name] = Reviewed { shots: @shots, listing: ok("list"), is_protected }
    }
    :unprotect(review) => if edit @reviews.get(review.name) is some(reviewed) {
      _ = ok("unprotect {review.name}")
      reviewed.is_protected = false
    }
    :drop(review) => if @reviews.get(review.name)?.is_protected == false {
      row = copy rows_of("snapshots").first_where(row => row[0] == review.name)
        else panic("it's listed")
      expect ok("drop {review.name}").starts_with("freed {row[7]} page")
      _ = @reviews.swap_remove(review.name)
    }
    :set_limit(pages) => if pages > @limit {
      _ = ok("grow {pages}")
      @limit = pages
    } else {
      @shrink(pages)
    }
    :power_loss => power_loss()
  }
}

test "through any history, the list and each review read as they should" (
  side_pages: SidePages,
  actions: Actions,
) with scenarios {
  with_tool(() => {
    _ = ok("init --side-pages {side_pages}")
    var studio = Studio { limit: side_pages }
    opening: List<Action> = [
      :set(:a, :short),
      :set(:b, :short),
      :set(:c, :long),
      :snapshot(:r1, false),
    ]
    for step, action in opening + actions {
      studio.act(action, step)
      expect rows_of("list").map(row => row.join(" ")) == studio.shots.values().sorted()
      for name, review in studio.reviews {
        expect ok("list --at {name}") == review.listing
        expect unpadded(ok("diff {name}")) == model_diff(review.shots, studio.shots)
      }

      expect store_file("side").size <= studio.limit * 4096
    }
  })
}
