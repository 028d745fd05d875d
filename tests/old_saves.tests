// Resumes checks that earlier releases saved, oldest first.

import codec
import copycheck { Check }
import ./bench { Bench, apply_plan, bench_of }
import ./running { finish }
import ./tables { Table, Tables, rows_named }
import /src/samples { id, noted, second }

fn resumed(hex: [Text]) -> Check {
  Check.resume(codec.from_hex(hex.join("")) else panic("the save is in hex"))
}

// The release that took every reply by key to be whole saved this in the middle of a recheck of
// keys 0 and 1, just after the target had left out 1.
const saved_after_a_short_reply: List<Text> = [
  "6e03c0365bb0e2a5fd3a000c66e8689184381829db2ffb6df9a433988f1721c383ee818d83e2df827c78b995a1",
  "077712e118fc19244bc95c9f609967c1c220841020e76aaf990ba5601a80841e628140f9490180000000000000",
  "00833c6379a0e6e862446e616d654577726f6e678140f9490180000000000000004577726f6e671a80841e00a2",
  "0517322f9679a028ba7af7833c6379a0e6e862446e616d654572696768748140f9490180000000000000004572",
  "69676874008140f949018000000000000000833c6379a0e6e862446e616d654577726f6e678140f94901800000",
  "00000000004577726f6e6700833c6379a0e6e862446e616d654572696768748140f94901800000000000000145",
  "7269676874008140f949018000000000000001e0006082173228ba020100006085a523973009bfafc73ef61900",
  "0118401a40420f051082257fa1a00200",
]

test "a short reply in an earlier release's save doesn't get a good row blamed" {
  var check = resumed(saved_after_a_short_reply)
  tables = Tables {
    source: Table { rows: rows_named("right", 0, 2) },
    target: Table { rows: rows_named("wrong", 0, 1) + rows_named("right", 1, 2), cap: 1 },
  }

  report = finish(edit check, (side, query) => tables.run(side, query))
  expect report.altered() == [id(0)] and report.missing().is_empty() and report.caught_up == 1
}

// The release before repairs saved this with row 3 altered, and row 7 waiting for a recheck.
const saved_before_repairs: List<Text> = [
  "c45b965bdf91bab31d185f3e9fe49ddf1ae501d5fd5d59c9bad06e0c72362db883ee818d83e2df827c78b995a1",
  "0a7712e118fc190c46244bba4cc95c9f60996738bfc1b89d1a82841e01a1061732d2392f9679a028ba7af7833c",
  "6379a0e6e864446e616d6545726f772037446e6f7465466e6f746520378140f949018000000000000007413200",
  "1a41420f8140f949018000000000000007e00000a1051732ae5779a085b528ba833c6379a0e6e864446e616d65",
  "45726f772033446e6f7465466e6f746520338140f94901800000000000000341311a41420f8140f94901800000",
  "000000000300833c6379a0e6e864446e616d6543726f77446e6f7465466e6f746520338140f949018000000000",
  "00000341310082173228ba0a0900001a41420f6085a523973009bfafc73ef619000118401a40420f051082257f",
  "a1a00101",
]

test "an earlier release's save can be resumed, repaired and verified again" {
  var bench = bench_of(10, altered: [3])
  bench.source.put(noted(7, "row 7", version: "2"))
  bench.target.remove(id(7))
  bench.check = resumed(saved_before_repairs)
  apply_plan(edit bench)
  early = bench.verify()
  expect early.mended == [id(3)] and early.undecided == [id(7)]
  expect bench.finish().missing() == [id(7)]

  apply_plan(edit bench)
  report = bench.verify()
  expect report.status() is :matched and report.mended == [id(3), id(7)]
}

test "an earlier release's save can be given a new delay" {
  var bench = bench_of(10, altered: [3])
  bench.check = resumed(saved_before_repairs)
  bench.check.set_delay(60s)
  expect bench.check.report().undecided == [id(3), id(7)]
  expect bench.check.next(second(59)) is :wait_until(_)
  report = bench.finish()
  expect report.altered() == [id(3)] and report.caught_up == 1
}

// A release that let an empty target match saved these two. Its recheck had counted 4 and 5 in the
// source and was about to split their range, and it then went on to call that matched.
const saved_with_an_empty_target: List<Text> = [
  "92f363484dae046cc13c179fb84222b9bab554b8c6e8b85c8426e3da943df32d83ee818d83e2df827c78b995a1",
  "0cd2057712e118fc19012b0c46244bba4cc95c9f60996738bf60c2c027c017320101a1061732d2392f9679a028",
  "ba7af7833c6379a0e6e864446e616d6545726f772033446e6f7465466e6f746520338140f94901800000000000",
  "0003413101008140f949018000000000000003e0000000600082173228ba020000001a808d5b6085a523973009",
  "bfafc73ef60118401a404b4c051082257fa1a00600",
]

const saved_as_matched: List<Text> = [
  "523aace3d953fd33c5e6a1f19c6fea8b186c0b6b6d83a725e8eb8575a8d0b13883ee818d83e2df827c78b995a2",
  "0cd2057712e118fc19012b0c46244bba4cc95c9f60996738bf60c0c66701600000600082173228ba010001011a",
  "808d5b60c0c66701600000600082173228ba020001001a808d5ba10140f94901800000000000000585a5239730",
  "09bfafc73ef60118401a404b4c051082257fa1a00602",
]

test "an earlier release's save doesn't leave an empty target matched" {
  check = resumed(if each(true, false) { saved_with_an_empty_target } else { saved_as_matched })
  expect check.report().status() is :unchecked

  var bench = Bench { ..bench_of(0), check, now: second(6) }
  for number in [4, 5] { bench.source.put(noted(number, "row {number}")) }
  report = bench.finish()
  expect report.missing() == [id(4), id(5)] and report.caught_up == 1
}

// That release didn't say why a range had stopped. It saved this when it was done, with 3 altered
// and no rechecks left for 7, which the target holds twice.
const saved_after_running_out: List<Text> = [
  "c2910d846400a9e2c009bd0b779794021462850a24e72925365c017c7f3170be83ee818d83e2df827c78b995a1",
  "0cd2057712e118fc19012b0c46244bba4cc95c9f60996738bf60c0108205a1061732d2392f9679a028ba7af783",
  "3c6379a0e6e862446e616d654572696768748140f94901800000000000000745726967687400008140f9490180",
  "00000000000007833c6379a0e6e862446e616d654572696768748140f949018000000000000007457269676874",
  "010000a1051732ae5779a085b528ba833c6379a0e6e862446e616d654572696768748140f94901800000000000",
  "00034572696768741a414b4c8140f94901800000000000000300833c6379a0e6e862446e616d654577726f6e67",
  "8140f9490180000000000000034577726f6e670082173228ba0a0b0000e06085a523973009bfafc73ef6190001",
  "18401a404b4c051082257fa1a00501",
]

test "a range that had stopped in an earlier release's save counts as given up on" {
  rows = rows_named("right", 0, 10)
  var bench = Bench {
    source: Table { rows },
    target: Table { rows: rows[..3] + rows_named("wrong", 3, 4) + rows[4..8] + rows[7..] },
    check: resumed(saved_after_running_out),
  }

  expect bench.check.report().altered() == [id(3)] and bench.check.report().undecided == [id(7)]
  bench.set_delay_at(100, 60s)
  expect bench.check.next(bench.now) is :done and bench.check.report().undecided == [id(3), id(7)]

  bench.check.retry()
  report = bench.finish()
  expect report.altered() == [id(3)] and report.undecided == [id(7)] and bench.now == second(100)
}

// A later release saved these two, with a `max_rechecks` of 2 and a target that lacked row 0. The
// first recheck had yet to begin, and had then found by key that the row had changed.
const saved_before_a_recheck: List<Text> = [
  "959279aab32c3721ae727b9debc6e1a0ae39a6dee399e86aabfd271b0ebffca883ee818d83e2df827c78b995a1",
  "0e0000d2057712e118fc19012b0c46244bba4cc95c9f6099677b9838bf0260c1b89d1a414b4c00a1071732d239",
  "0b502f9679a028ba7af7833c6379a0e6e862446e616d654572696768748140f949018000000000000000457269",
  "6768740000008140f949018000000000000000e0000000600082173228ba0100000001e06085a523973009bfaf",
  "c73ef619000118401a404b4c021082257fa1a00001",
]

const saved_in_a_recheck: List<Text> = [
  "2478784a79309e2ff4a13aa53954ab194115717d52585c3e8a26c1e69f4ee1d183ee818d83e2df827c78b995a1",
  "0e0000d2057712e118fc19012b0c46244bba4cc95c9f6099677b9838bf0260c18d05e001a1071732d2390b502f",
  "9679a028ba7af7833c6379a0e6e862446e616d654572696768748140f949018000000000000000457269676874",
  "0100008140f949018000000000000000e0000000600082173228ba01000000011a414b4c6085a523973009bfaf",
  "c73ef619000118401a404b4c021082257fa1a00500",
]

test "a recheck in an earlier release's save counts as one of its two" {
  check = resumed(if each(true, false) { saved_before_a_recheck } else { saved_in_a_recheck })
  var bench = Bench { ..bench_of(0), check }
  for seconds in [10, 20] {
    bench.now = second(seconds)
    bench.source.put(noted(0, "written at {seconds}"))
    expect not bench.answer_until_idle().is_empty()
  }

  expect bench.check.next(bench.now) is :done and bench.check.report().undecided == [id(0)]
}

// It saved these two after a delay of 60 s took back the finding that row 0 is missing. The range
// had grown too large to verify. The verification had just begun, and had then rechecked 0 by key.
const saved_in_a_verification: List<Text> = [
  "813af4fb079e099dd4dcaa40d18d5dcc66bf5ebda105baedebc7d5bc27c2d8c383ee818d83e2df827c78b995a1",
  "0e0000d2057712e118fc19012b0c46244bba4cc95c9f6099677b9838bf02618140f949018000000000000000c1",
  "8d05e000a1071732d2390b502f9679a028ba7af7833c6379a0e6e862446e616d654572696768748140f9490180",
  "000000000000004572696768740001008140f949018000000000000000e0000101600082173228ba0100000001",
  "e06085a523973009bfafc73ef601001b00879303051082257fa1a00000",
]

const saved_in_its_recheck: List<Text> = [
  "517ec5f44498c5827bdd261c1bbf5b46eb2266267d7d91fcfea778cfd49f79e483ee818d83e2df827c78b995a1",
  "0e0000d2057712e118fc19012b0c46244bba4cc95c9f6099677b9838bf02618140f949018000000000000000c1",
  "8d05e001600101a1051732ae5779a085b528ba833c6379a0e6e862446e616d654572696768748140f949018000",
  "0000000000004572696768741b018793038140f94901800000000000000000e00082173228ba02000000011b01",
  "8793036085a523973009bfafc73ef601001b00879303051082257fa1a0183c00",
]

test "a verification in an earlier release's save rechecks its row once, and a retry ends it" {
  is_rechecked = each(false, true)
  rows = rows_named("right", 0, 2)
  check = resumed(if is_rechecked { saved_in_its_recheck } else { saved_in_a_verification })
  var bench = Bench { source: Table { rows }, target: Table { rows: [] }, check }
  expect bench.finish().missing() == [id(0)]
  expect bench.answered.size == if is_rechecked { 2 } else { 6 }

  bench.target = bench.source
  bench.check.retry()
  expect bench.finish().mended == [id(0)]
}
