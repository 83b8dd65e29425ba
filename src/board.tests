import ./floor

test "the board's lines come in a fixed order, and each station's in the order of the line" {
  stations = ["shoulder", "neck", "cuff", "join", "side", "hem", "check"]
  expected = ["BOARD", "PIECES"]
    + stations.map(it => "PILE {it}")
    + ["UNMATCHED"]
    + stations.map(it => "STATION {it}")
    + stations.map(it => "FORECAST {it}")
    + ["OUTPUT", "CUTTING"]

  var line = floor.ann_at_m1(["CUT 1 20"])
  headings = line.send("BOARD").lines().map(it => it.words().filter(word => not word.has('=')))
  expect headings.map(words => words.join(" ")) == expected
}

test "the board shows each pile, and the bundles that wait at the join for their other half" {
  var line = floor.staffed()
  for number in 1..=6 { line.run(["CUT {number} {10 * number}"]) }
  line.sew(1, Station.all.map(station => station.name))
  line.sew(2, ["shoulder", "neck", "cuff", "join"])
  line.sew(3, ["shoulder", "neck"])
  line.sew(4, ["cuff"])
  line.run(["TAKE side 2", "REWORK side 2 neck 3", "TAKE shoulder 4", "WRITEOFF 6"])
  expect line.board("PIECES") == "PIECES cut=630 waiting=380 sewing=40 finished=30 scrapped=180"
  expect line.board("UNMATCHED") == "UNMATCHED bodies=3 sleeves=4"
  expect line.board("PILE") == """
    PILE shoulder shirts=50 waiting=5 sewing=4
    PILE neck shirts=3 waiting=2 sewing=-
    PILE cuff shirts=80 waiting=3,5 sewing=-
    PILE join shirts=0 waiting=- sewing=-
    PILE side shirts=0 waiting=- sewing=-
    PILE hem shirts=0 waiting=- sewing=-
    PILE check shirts=0 waiting=- sewing=-
    """

  line.sew(3, ["cuff"])
  expect line.board("UNMATCHED") == "UNMATCHED bodies=- sleeves=4"
  expect line.board("PILE join") == "PILE join shirts=30 waiting=3 sewing=-"
}
