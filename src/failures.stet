// The message and the exit code for each way that a command can fail.
import ./catalog { Refusal }
import ./pager { StoreError }
import ./shot_list { ListError, max_shot_size }
import ./spreadsheet { BadSheet }

pub const exit_refused: u8 = 1
pub const exit_file_trouble: u8 = 3
pub const exit_no_room: u8 = 4

pub data Failure { exit_code: u8, message: Text }

fn refuse(take message: Text) -> Failure { Failure { exit_code: exit_refused, message } }

fn damaged(part: Str) -> Failure {
  Failure { exit_code: exit_file_trouble, message: "{part} is damaged" }
}

fn refuse_restore(reason: Str) -> Failure {
  Failure {
    exit_code: exit_no_room,
    message: "the restore is refused: {reason}. Grow the side area with `shots grow`",
  }
}

pub fn of_refusal(refusal: Refusal) -> Failure {
  match refusal {
    :name_taken(name) => refuse("there's already a snapshot named {name}")
    :no_such_snapshot(name) => refuse("there's no snapshot named {name}")
    :given_up(name) => refuse("{name} was given up when the side area was full")
    :protected(name) => refuse("{name} is protected, so unprotect it first")
    :would_shrink(capacity) =>
      refuse("the side area's limit is {capacity}. Lower it with `shots shrink`")
    :would_grow(capacity) =>
      refuse("the side area's limit is {capacity}. Raise it with `shots grow`")
    :limit_too_low(needed, capacity) => Failure {
      exit_code: exit_no_room,
      message: "the shrink is refused: protected snapshots need "
        + "{needed.with_noun("page", "pages")}, and the side area would hold {capacity}. "
        + "Choose a higher limit, or unprotect a snapshot",
    }
    :side_area_full(needed, capacity) => Failure {
      exit_code: exit_no_room,
      message: "the edit is refused: protected snapshots would need "
        + "{needed.with_noun("page", "pages")}, and the side area holds {capacity}. "
        + "Grow it, or unprotect a snapshot",
    }
    :no_room_for_source(source, needed, capacity) => refuse_restore(
      "{source} and any protected snapshots would need {needed.with_noun("page", "pages")}, "
        + "and the side area holds {capacity}"
    )
    :source_outranked(source, rival) =>
      refuse_restore("keeping {source} would cost {rival}, which has a higher priority")
  }
}

pub fn of_store(error: StoreError) -> Failure {
  match error {
    :missing => refuse("there's no store here: name one with --store, or make one with init")
    :exists => refuse("the folder already has a store's files")
    :commit_failed(cause) => Failure {
      exit_code: exit_file_trouble,
      message: "the change may not be saved: {cause}",
    }
    :unfinished_shrink(cause, given_up) => Failure {
      exit_code: exit_file_trouble,
      message: "the new limit is saved, but the disk space may not be given back: {cause}. "
        + given_up.map(snapshot => "It gave up {snapshot.name} to make room. ").join("")
        + "Run the shrink again",
    }
    :damaged_catalog => damaged("the catalog")
    :unknown_live_pages => Failure {
      exit_code: exit_file_trouble,
      message: "the live file is longer than the catalog says. "
        + "If one came from a backup, restore all three files from it",
    }
    :damaged_page(location) => match location.place {
      :live(page) => damaged("page {page} of the live file")
      :side(slot) => damaged("slot {slot} of the side file")
    }
  }
}

pub fn of_list(error: ListError) -> Failure {
  match error {
    :no_such_shot(name) => refuse("there's no shot named {name}")
    :too_large(name) =>
      refuse("{name} would take over {max_shot_size} bytes, and not fit in a page")
    :unreadable_page(page) => damaged("page {page} of the shot list")
  }
}

pub fn of_sheet(error: BadSheet) -> Failure { refuse("line {error.line}: {error.problem}") }
