// The game's maps, in the order that they're played. src/sheet.stet says how to read a drawing.
import ./geometry { Line, Place }
import ./paper_map { Moon, PaperMap }

fn down(at: Int) -> Line { Line { axis: :x, at } }

fn across(at: Int) -> Line { Line { axis: :y, at } }

pub const maps: List<PaperMap> = [
  PaperMap {
    title: "The Moon over the Lake",
    hint: "The moon hangs two layers above the lake. Press 1 to fold the map at crease 1, "
      + "then walk up onto the flap with the arrow keys.",
    drawing: """
      TT..,..^^^ ..,TT.~~~~
      T...~~..^^ ...T...~~~
      ..,~~~~... T.,..,..~~
      ...~~~~.,. ..T..^^...
      .,..~~...T ,....^^^.,
      TT.....TTT ~~..T..^..
      """,
    creases: [down(7)],
    start: Place { x: 1, y: 3 },
    moon: Moon { place: Place { x: 5, y: 2 }, height: 2 },
    max_layers: 2,
    way_keys: "wwdd1dds",
  },
  PaperMap {
    title: "The Bridge on the Back",
    hint: "The only bridge is printed on the back. Fold it over the river, cross, step off "
      + "the flap, and press u to unfold.",
    drawing: """
      T..,.~~..^^^ ^^^..TTT..,.
      ....~~~.,.^^ ^^..,.TT....
      .,...~~..... T.....~~..TT
      TT...~~~..,. .,TT.~~~~..T
      T..,.~~...TT ..T..~~~.,..
      ....~~~..,.T .,T.====..TT
      ^^..~~~~...T TTT.~~~~,..T
      """,
    creases: [across(5), down(10)],
    start: Place { x: 1, y: 1 },
    moon: Moon { place: Place { x: 9, y: 5 }, height: 2 },
    max_layers: 4,
    way_keys: "sdd1ssdddddwwusssa2dd",
  },
  PaperMap {
    title: "Where Far Shores Meet",
    hint: "Two coasts lie a whole sea apart. Fold them together, but one at a time: paper "
      + "must never land on her.",
    drawing: """
      ..,~~~~~~^^. ..,T~~~~T,..
      T..~~~~~~^.. .T.T~~~~..T^
      TT.~~~~~~~., T^^^~~~~..^^
      ..~~~~,.~~.. ^.,.~~~~~.T.
      .,~~~~..~~.T ~..~~~~~~,..
      ..~~~~~~~~TT ~~~~~~~~~~..
      """,
    creases: [down(3), down(9)],
    start: Place { x: 6, y: 4 },
    moon: Moon { place: Place { x: 8, y: 1 }, height: 2 },
    max_layers: 2,
    way_keys: "1aaawwwwdd2ddds",
  },
  PaperMap {
    title: "Paper Stairs",
    hint: "Folds that cross make four layers. She climbs only two at a time, so she needs a"
      + " step on the way up.",
    drawing: """
      T..,..TT.^^^ .,..~~~~^^^.
      ......T.,.^^ ..T.~~~~~^^.
      .~~.......,^ T..,.~~~~...
      ~~~~.,.TT... TT...TT~~.,.
      .~~....TTT.. ~~~..TTT....
      ,....,..T.,. ~~..,....T..
      ..TT.....~~~ ..T...^^..,.
      .TTTT.,.~~~~ ..,.T....TT.
      """,
    creases: [down(9), down(6), across(6)],
    start: Place { x: 1, y: 1 },
    moon: Moon { place: Place { x: 8, y: 4 }, height: 4 },
    max_layers: 4,
    way_keys: "dddd1ddsds3s",
  },
  PaperMap {
    title: "Carried Away",
    hint: "She is only ink, and goes where her paper goes. Stand on a flap, unfold it, and "
      + "see where she ends up.",
    drawing: """
      ..,.T~~~~~~~ .,.T~~~~~~TT
      ....~~~~~..~ ~..T~^^^^^T.
      .,..~~~~.,.~ ^....^^.T...
      .....~~~..T~ ^..T..^.TT.,
      T...,~~~~~~~ ^^^T,.^..T..
      TT...~~~~~~~ ~~~~.===..,T
      TTT.~~~~~~~~ ~~~~~~~~~~TT
      """,
    creases: [down(2), across(1)],
    start: Place { x: 1, y: 3 },
    moon: Moon { place: Place { x: 1, y: 1 }, height: 2 },
    max_layers: 4,
    way_keys: "sddd21aasuaaaaawwawaawa",
  },
  PaperMap {
    title: "Two Walls, One Punch",
    hint: "Press p to punch through every layer beneath her. A hole takes away whatever was"
      + " printed there, even a wall.",
    drawing: """
      ^^.,......TT TT..,.~~T..^
      ^....~~..,.. T....~~~.,..
      ..########## ..,T~~~~...T
      ,.#..,~~~~~~ ~~~~~~~T,.^^
      ..#..####### ~~~~~~~..^^^
      ..#.,#..,..T ~~~~~~~T..^^
      ~.#..#,...,. ~~~~~~~~T^^^
      ~~#T.#TT..TT ~T.,~~~~~^^^
      """,
    creases: [down(4), across(7)],
    start: Place { x: 10, y: 1 },
    moon: Moon { place: Place { x: 9, y: 6 }, height: 2 },
    max_layers: 4,
    punches: 1,
    way_keys: "aa1aasasassdpawwwdwddduwaaaasaaassssdddddddd2s",
  },
  PaperMap {
    title: "Down the Well",
    hint: "Punch a hole, and press Space to slip through to the back. Tab shows the other "
      + "side, so look before you punch.",
    drawing: """
      T..,..TT..^^ ^^^~~~~~~~~~
      ....,..T.,.^ ^^T~~~~~~,.~
      .TT........^ ^^^T~~~~~..~
      .TTT.~~~~~.. ^^...T~~~~~~
      ,.T..~~~~~~. TT,T...~~~~~
      ....,.~~~~~~ ~~~TT.,~~.~~
      TT...~~~~~~~ ~~~~~~~~~~~~
      """,
    creases: [down(10), across(6)],
    start: Place { x: 1, y: 1 },
    moon: Moon { place: Place { x: 2, y: 3 }, height: 2 },
    max_layers: 4,
    punches: 1,
    way_keys: "ddsddddp s1aa",
  },
  PaperMap {
    title: "Snowflake",
    hint: "Four walls stand between her and the garden, and there is one punch. Which flap "
      + "should go on top?",
    drawing: """
      T...,.#..#T~ ...,~~~~~~TT
      ..,...#,.#.~ T^.T~~~~~~~T
      .....##.##,~ ^^.^~~~T^~~~
      TTT...#..#.~ ^^,^~~~TT~~~
      TTTT.#####.~ ^^^^~~~~~~~~
      ##########.~ ~~~~~~~~~TTT
      ~~,...#.,#.~ ~~~~~~~~~T,.
      TTTTT#####T~ ~~~~~~~~~TTT
      """,
    creases: [down(8), across(5), down(2)],
    start: Place { x: 1, y: 1 },
    moon: Moon { place: Place { x: 2, y: 6 }, height: 2 },
    max_layers: 4,
    punches: 1,
    way_keys: "wdd21dddssspwwwaaasudussddddddsssaaaaaa3aa",
  },
  PaperMap {
    title: "The Tower",
    hint: "Six is three, doubled. Tuck the narrow edge in first. She may have to ride a "
      + "flap before the tower stands below the moon.",
    drawing: """
      ..,...T.^^^^ ..,.....TT^^
      .......,.^^^ ....,..TTT^^
      T...,.....^^ .......T~~~^
      .........~~~ ,.....,~~~~~
      .,...,..~~~~ .......~~~~~
      .......~~~~~ ..,.....~~~.
      ..,....~~~~~ .....,..T..,
      T.....,.~~~~ ....TTT.....
      """,
    creases: [down(2), down(8), down(11), across(6)],
    start: Place { x: 1, y: 1 },
    moon: Moon { place: Place { x: 6, y: 5 }, height: 6 },
    max_layers: 6,
    way_keys: "ssddd324ssuwawwa4ssd",
  },
  PaperMap {
    title: "The Far Side of the Moon",
    hint: "Build a stair of two, four, six and eight. If it ends up on the wrong side of "
      + "the desk, there is a way to turn it over.",
    drawing: """
      T.TT.^^^..,^ ~~~~...,...T
      T...^^^....^ ~~~~~.......
      T.,...^^^^^^ ~....,......
      T........,.~ ..^......,..
      T....,.T...~ .^^.........
      ~~~~.......~ ..^^^^^^..,.
      ~~~~..,...~~ T.^^^^^^^^^^
      ~~~~~....~~~ TT^^^^^.^..^
      """,
    creases: [down(1), down(5), down(8), across(6)],
    start: Place { x: 1, y: 1 },
    moon: Moon { place: Place { x: 7, y: 4 }, height: 8 },
    max_layers: 8,
    punches: 1,
    way_keys: "ssd1a4s32dddp ",
  },
]
