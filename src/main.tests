// The example season, and the command line. The command's other tests are in command/, by subject.
import server/scenarios { read_file, run_command, write_file }
import ./command/tool { example, nothing, refusal, saved, setup, summary, with_tool }

// By the receivers' own clocks, the fish reached the weir before the bridge and turned around. The
// lake's receiver also logged it between those two.
test "the example's drift is corrected, and its false detection is discarded" with scenarios {
  with_tool(() => {
    expect run_command(example) == summary(fish: 2, kept: 7, discarded: 1, visits: 5)
    expect read_file("out/histories.csv") == """
      tag,visit,station,km,arrived,departed,detections,speed_m_s,notes
      A69-101,1,Estuary,0,2026-05-10T20:00:00.000Z,2026-05-10T20:02:00.000Z,2,,
      A69-101,2,Bridge,4,2026-05-11T00:00:00.000Z,2026-05-11T00:00:00.000Z,1,0.281,
      A69-101,3,Weir,4.5,2026-05-11T00:12:00.500Z,2026-05-11T00:12:00.500Z,1,0.694,
      A69-101,4,Lake,60,2026-05-13T06:00:00.000Z,2026-05-13T06:30:00.000Z,2,0.287,
      A69-102,1,Estuary,0,2026-05-12T08:00:00.000Z,2026-05-12T08:00:00.000Z,1,,

      """
    expect read_file("out/discards.csv")
      == "tag,station,km,time,receiver,receiver_time,reason,notes\n"
        + "A69-101,Lake,60,2026-05-11T00:05:00.000Z,R4,2026-05-11T00:05:00.000Z,isolated: 56 km from "
        + "Bridge at 2026-05-11T00:00:00.000Z in 300 s needs 186.667 m/s (top speed 2 m/s),\n"
  })
}

test "logs may be given in any order, or twice" with scenarios {
  with_tool(() => {
    expect run_command(example).exit_code == 0
    first = saved()
    expect run_command("{setup} --top-speed 2 lake weir lake bridge estuary").exit_code == 0
    expect saved() == first
  })
}

test "the visit gap and the top speed can be chosen" with scenarios {
  with_tool(() => {
    expect run_command("{example} --visit-gap 29m").stdout.contains("Visits: 6,")
    expect run_command("{setup} --top-speed 186.667 estuary bridge weir lake").stdout
      .contains(" 0 discarded")
  })
}

test "a bad command line is refused" with scenarios {
  options = each(
    "--top-speed 2",
    "lake",
    "--top-speed 0 lake",
    "--top-speed -1 lake",
    "--top-speed 2 --visit-gap=-1s lake",
    "--top-speed 2 --range=-1 lake",
    "--top-speed 2 --range 100001 lake",
    "--top-speed 2 --range 1.5 lake",
    "--top-speed 2 --range far lake",
  )
  with_tool(() => {
    expect run_command("{setup} {options}").exit_code == 2
    expect saved() == nothing
  })
}

test "a second file of clock checks doesn't silently replace the first" with scenarios {
  with_tool(() => {
    write_file(
      "autumn",
      "receiver,receiver_time,true_time\nR2,2026-10-01 00:00:00,2026-10-01 00:00:00\n",
    )
    expect run_command("{setup} --clocks autumn --top-speed 2 bridge")
      == refusal(2, "--clocks was given twice (see --help)")
    expect saved() == nothing
  })
}
