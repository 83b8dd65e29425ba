import ./floor { Floor }

// Returns a line that has bundles 1 and 2, of 20 shirts each.
fn two_bundles() -> Floor {
  var line = floor.staffed()
  line.run(["CUT 1 20", "CUT 2 20"])
  line
}

test "a bundle's pieces are followed from the cutting table to the end of the line" {
  var line = two_bundles()
  line.sew(1, ["shoulder"])
  line.run(["TAKE cuff 1"])
  expect line.send("BUNDLE 1") == """
    BUNDLE 1 size=20 stage=apart
    PIECES cut=60 waiting=20 sewing=40 finished=0 scrapped=0
    STACK bodies count=20 station=neck operator=- rework=0
    STACK sleeves count=40 station=cuff operator=cuff rework=0
    """

  line.run(["DONE cuff 1"])
  line.sew(1, ["neck", "join"])
  expect line.send("BUNDLE 1").ends_with("STACK shirts count=20 station=side operator=- rework=0")

  line.sew(1, ["side", "hem", "check"])
  expect line.send("BUNDLE 1")
    == "BUNDLE 1 size=20 stage=finished\nPIECES cut=60 waiting=0 sewing=0 finished=60 scrapped=0"
  expect line.send("TAKE check 1") == "ERR unready"
  expect line.send("DONE check 1") == "ERR unheld"
  expect line.send("CUT 1 20") == "ERR exists"
}

test "the join takes only bodies and sleeves with the same number" {
  var line = two_bundles()
  line.sew(1, ["shoulder", "neck"])
  line.sew(2, ["cuff"])
  expect line.send(each("TAKE join 1 2", "TAKE join 2 1")) == "ERR unmatched"
  expect line.send(each("TAKE join 1 1", "TAKE join 2 2")) == "ERR unready"

  line.sew(1, ["cuff"])
  expect line.send(each("TAKE join 1 2", "TAKE join 1")) == "ERR unmatched"
  line.run(["TAKE join 1 1"])
}

test "an operator sews one bundle at a time, from their own station's pile" {
  var line = two_bundles()
  line.hire("ann", "shoulder")
  expect line.send("TAKE neck 1") == "ERR unready"
  expect line.send(each("TAKE ann 3", "TAKE nobody 1", "DONE ann 3", "BUNDLE 3")) == "ERR missing"
  line.run(["TAKE shoulder 1"])
  expect line.send("TAKE shoulder 2") == "ERR busy"
  expect line.send("TAKE ann 1") == "ERR unready"
  expect line.send(each("DONE ann 1", "PUTBACK ann 1", "DONE shoulder 2")) == "ERR unheld"
  line.run(["OUT ann"])
  expect line.send("TAKE ann 2") == "ERR unseated"
}

test "a bundle goes back on its pile if it's put back, its operator leaves or its machine breaks" {
  var line = two_bundles()
  line.sew(1, ["shoulder", "neck", "cuff"])
  waiting = line.send("BUNDLE 1")
  line.run(["TAKE join 1 1", each("PUTBACK join 1", "OUT join", "BROKEN join")])
  expect line.send("BUNDLE 1") == waiting
}

test "an operator who is moved keeps their old machine until they finish the bundle on it" {
  var line = two_bundles()
  line.hire("ann", "shoulder")
  line.run(["MACHINE spare neck", "OPERATOR ann shoulder neck", "TAKE ann 1", "MOVE ann spare"])
  expect line.send(each("MOVE shoulder ann", "REMOVE MACHINE ann")) == "ERR occupied"
  line.run(["MOVE ann ann", "MOVE ann spare", "DONE ann 1", "MOVE shoulder ann", "TAKE ann 1"])
}

test "the line holds 1,000 bundles, and a finished one makes room" {
  var line = floor.staffed()
  for number in 1..=1_000 { line.state.cut(number, 1_000) }
  expect line.send("CUT 1001 1") == "ERR full"
  line.sew(1, Station.all.map(station => station.name))
  line.run(["CUT 1001 1"])
}

test "pieces that are left over at the join are scrapped" {
  var line = two_bundles()
  (bodies, sleeves) = each((3, 1), (1, 5), (3, 6))
  line.run(["TAKE shoulder 1", "SCRAP shoulder 1 bodies {bodies} OF 20", "DONE shoulder 1"])
  line.run(["TAKE cuff 1", "SCRAP cuff 1 sleeves {sleeves} OF 40", "DONE cuff 1"])
  expect line.send("BUNDLE 1").contains("scrapped={bodies + sleeves}\n")

  line.sew(1, ["neck", "join"])
  expect line.send("BUNDLE 1").contains("waiting=51 sewing=0 finished=0 scrapped=9\n")

  line.run(["TAKE side 1", "SCRAP side 1 shirts 2 OF 17", "DONE side 1"])
  line.sew(1, ["hem", "check"])
  expect line.send("BUNDLE 1").ends_with("waiting=0 sewing=0 finished=45 scrapped=15")
}

test "an operator can only scrap what they have, and a repeated report scraps no more" {
  var line = two_bundles()
  line.run(["TAKE shoulder 1", "TAKE cuff 1", "SCRAP shoulder 1 bodies 2 OF 20"])
  scrap = each("bodies 2 OF 20", "bodies 19 OF 18", "sleeves 1 OF 40", "shirts 1 OF 18")
  expect line.send("SCRAP shoulder 1 {scrap}") == "ERR miscount"
  expect line.send("SCRAP shoulder 1 {each("bodies 0 OF 18", "collars 1 OF 18")}") == "ERR bad"
  expect line.send("SCRAP neck 1 bodies 1 OF 18") == "ERR unheld"
}

test "joined pieces are only scrapped as whole shirts" {
  var line = two_bundles()
  line.sew(1, ["shoulder", "neck", "cuff"])
  line.run(["TAKE join 1 1", "SCRAP join 1 sleeves 2 OF 40", "DONE join 1", "TAKE side 1"])
  expect line.send("SCRAP side 1 {each("bodies 1 OF 19", "sleeves 2 OF 38")}") == "ERR miscount"
}

test "a bundle that can't make a shirt is written off, which frees those who were sewing it" {
  var line = two_bundles()
  line.run(["TAKE shoulder 1", "TAKE cuff 1"])
  line.run([
    each("SCRAP shoulder 1 bodies 20 OF 20", "SCRAP cuff 1 sleeves 39 OF 40", "WRITEOFF 1"),
  ])
  expect line.send("BUNDLE 1")
    == "BUNDLE 1 size=20 stage=written_off\nPIECES cut=60 waiting=0 sewing=0 finished=0 scrapped=60"
  expect line.send("DONE cuff 1") == "ERR unheld"
  expect line.send("WRITEOFF 1") == "ERR closed"
  line.run(["TAKE shoulder 2", "TAKE cuff 2"])
}

test "shirts that are sent back for rework return straight to the station that found the fault" {
  var line = two_bundles()
  line.sew(1, ["shoulder", "neck", "cuff", "join", "side", "hem"])
  to = each("shoulder", "neck", "cuff", "join", "side", "hem")
  line.run(["TAKE check 1", "REWORK check 1 {to} 3"])
  expect line.send("BUNDLE 1").ends_with("STACK shirts count=20 station={to} operator=- rework=3")

  line.run(["TAKE {to} 1", "PUTBACK {to} 1", "TAKE {to} 1"])
  expect line.send("REWORK {to} 1 shoulder 1") == "ERR reworking"
  line.run(["DONE {to} 1"])
  expect line.send("BUNDLE 1").ends_with("STACK shirts count=20 station=check operator=- rework=0")
}

test "when the join sends the sleeves back, the bodies wait for them" {
  var line = two_bundles()
  line.sew(1, ["shoulder", "neck", "cuff"])
  line.run(["TAKE join 1 1", "REWORK join 1 cuff 2"])
  expect line.send("BUNDLE 1").ends_with("""
    STACK bodies count=20 station=join operator=- rework=0
    STACK sleeves count=40 station=cuff operator=- rework=2
    """)
  expect line.send("TAKE join 1 1") == "ERR unready"
  line.sew(1, ["cuff", "join"])
}

test "rework only goes back to a station that sewed those pieces" {
  var line = two_bundles()
  line.sew(1, ["shoulder"])
  line.run(["TAKE neck 1"])
  expect line.send("REWORK neck 1 {each("neck", "cuff", "join", "hem")} 1") == "ERR downstream"
  expect line.send("REWORK neck 1 shoulder 21") == "ERR miscount"
  line.run(["REWORK neck 1 shoulder 20"])
}

test "a stack that was saved away for rework, before interruptions were marked, isn't timed" {
  place = Place { station: :hem, rework: Rework { shirts: 1, found_at: :check } }
  expect Stack.upgrade(StackV1 { pieces: 20, place }).spells == :unknown
}
