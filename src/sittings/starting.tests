// The options, where the save is looked for, and when the game refuses to start.
import file_details
import io
import server/scenarios { read_file_bytes, run_command, write_file }
import ./sitting { Sitting, by_hand, expect_refusal, kept_save, on_machine }

with scenarios

const no_folder =
  "there's no folder for the save, since neither HOME nor an absolute " + "XDG_STATE_HOME is set"

const home_save = "/home/player/.local/state/fold-and-walk/save"

test "--help gives both options, which can't be given together" {
  on_machine(() => {
    help = run_command("--help").stdout
    expect help.contains("--save DIR") and help.contains("--no-save")
    expect run_command("--save kept --no-save").exit_code == 2
  })
}

test "a damaged save is refused, and left as it was" {
  on_machine(() => {
    game = Sitting.new()
    _ = game.press("wwdd1dds")
    expect game.quit() == 0

    good = kept_save()
    var changed = copy good
    changed[good.size / 2] ^= 1
    damaged: List<(List<u8>, Text)> = [
      (copy good[..good.size - 1], "is cut short"),
      (changed, "is damaged: its bytes have changed"),
      ([], "is empty"),
      (copy "hello".bytes, "is damaged: its bytes have changed"),
    ]

    for (file, reason) in damaged {
      write_file("kept/save", file)
      expect_refusal("--save kept", "the save kept/save {reason}")
      expect read_file_bytes("kept/save") == file
    }

    write_file("kept/save", good)
    expect Sitting.new().score() == "Moves 8 Best 8"
  })
}

test "the game doesn't start without a folder to write in and a save that it can read" {
  on_machine(files: [("file", ""), ("kept/save/inner", "")], () => {
    expect_refusal("", no_folder)
    expect_refusal("--save file", `can't use the folder file: it isn't a folder`)
    expect_refusal("--save kept", `can't read the save "kept/save": it's a folder`)

    by_hand(() => file_details.make_folder("closed", 0o555))
    expect_refusal("--save closed", `can't use the folder closed: access is denied`)

    by_hand(() => file_details.make_pipe("save", 0o600))
    expect_refusal(
      "--save .",
      `can't read the save "./save": it's a pipe, a socket or a device that can't be used here`,
    )
  })
}

test "only one game runs on a folder, and one with --no-save leaves it alone" {
  (variable, folder) = each(
    ("XDG_STATE_HOME=/state", "/state/fold-and-walk"),
    ("XDG_STATE_HOME=", "/home/player/.local/state/fold-and-walk"),
  )

  on_machine(settings: ["HOME=/home/player", variable], () => {
    first = Sitting.new("")
    _ = first.press("ww")
    expect_refusal("", "another game is running on the folder {folder}")

    guest = Sitting.new("--no-save")
    expect guest.score() == "Moves 0" and guest.press("wwdd1dds") == "Moves 8 Best 8"
    expect guest.quit() == 0 and first.quit() == 0
    expect read_file_bytes("{folder}/save") is not none

    again = Sitting.new("")
    expect again.score() == "Moves 2" and not again.shows("●")
  })
}

fn working_folder() -> List<Text> { by_hand(() => io.list_names(".")) }

test "a relative XDG_STATE_HOME leaves the save under HOME" {
  variable = "XDG_STATE_HOME={each("~/.local/state", "state")}"
  on_machine(settings: ["HOME=/home/player", variable], () => {
    before = working_folder()
    game = Sitting.new("")
    _ = game.press("wwdd1dds")
    expect game.quit() == 0 and working_folder() == before
    expect read_file_bytes(home_save) is not none and Sitting.new("").score() == "Moves 8 Best 8"
  })
}

test "with no HOME, a relative XDG_STATE_HOME won't do, but a relative --save will" {
  on_machine(settings: ["XDG_STATE_HOME=state"], () => {
    before = working_folder()
    expect_refusal("", no_folder)
    expect working_folder() == before

    game = Sitting.new("--save kept")
    _ = game.press("ww")
    expect game.quit() == 0 and read_file_bytes("kept/save") is not none
  })
}

test "a relative HOME is used as it's given" {
  on_machine(settings: ["HOME=home"], () => {
    game = Sitting.new("")
    _ = game.press("w")
    expect game.quit() == 0 and read_file_bytes("home/.local/state/fold-and-walk/save") is not none
  })
}

table PathPiece | text: Str {
  slash         | "/"
  name          | "state"
  tilde         | "~"
  here          | "./"
  above         | "../"
  blank         | " "
  variable      | "$HOME"
}

test "whatever XDG_STATE_HOME is, the save is found from the root, or there's none" (
  pieces: [PathPiece?; 4],
  has_home: Bool,
) {
  value = pieces.filter_map(piece => piece?.text).join("")
  variables = ["XDG_STATE_HOME={value}", "HOME={if has_home { "/home/player" } else { "" }}"]
  on_machine(settings: [variables[0], variables[1]], () => {
    is_absolute = value.get(0) == '/'
    named_save = "{value}/fold-and-walk/save"

    // A game that read this would refuse it.
    if not is_absolute { write_file(named_save, "hello") }
    if not is_absolute and not has_home {
      expect run_command("").stderr.contains("there's no folder for the save")
      return
    }

    game = Sitting.new("")
    _ = game.press("w")
    expect game.quit() == 0
    expect (read_file_bytes(home_save) is none) == is_absolute
    expect read_file_bytes(named_save) is some(file) and (file != "hello".bytes) == is_absolute
  })
}
