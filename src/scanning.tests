// These tests run scripts with scans through the real main.
import server/scenarios
import ./transcript { check, with_tool }

test "a scan finds its own changes and no later ones, in byte order" with scenarios {
  with_tool(() => {
    check(
      """
        a: begin; a: write k2 two; a: write k10 ten; a: write ké accent; a: write limit 5
        a: write k3 three; a: commit; b: begin; c: begin; c: write k4 later; b: delete k3
        b: write K own; b: scan; b: scan from k10 before ké; b: scan prefix k after k10 limit 5
        b: scan prefix limit; b: scan from z before a; b: commit; c: commit
        """,
      """
        a #1 begins
        a #1 writes k2 = "two"
        a #1 writes k10 = "ten"
        a #1 writes ké = "accent"
        a #1 writes limit = "5"
        a #1 writes k3 = "three"
        a #1 commits
        b #2 begins
        c #3 begins
        c #3 writes k4 = "later"
        b #2 deletes k3
        b #2 writes K = "own"
        b #2 reads K = "own" from #2
        b #2 reads k10 = "ten" from #1
        b #2 reads k2 = "two" from #1
        b #2 reads ké = "accent" from #1
        b #2 reads limit = "5" from #1
        b #2 ends its scan: 5 found
        b #2 reads k10 = "ten" from #1
        b #2 reads k2 = "two" from #1
        b #2 ends its scan: 2 found
        b #2 reads k2 = "two" from #1
        b #2 reads ké = "accent" from #1
        b #2 ends its scan: 2 found
        b #2 reads limit = "5" from #1
        b #2 ends its scan: 1 found
        b #2 ends its scan: 0 found
        b #2 commits
        c #3 commits
        """,
    )
  })
}

test "a scan that finds nothing refuses a slow writer, and its marks outlast a restart"
    with scenarios {
  with_tool(() => {
    check(
      """
        ann: begin; bob: begin; bob: scan prefix room1/; ann: scan prefix room1/
        ann: read room1/note; ann: write room1/ann noon; ann: scan; ann: commit
        bob: write room1/bob noon; bob: commit
        """,
      """
        ann #1 begins
        bob #2 begins
        bob #2 ends its scan: 0 found
        ann #1 ends its scan: 0 found
        ann #1 reads room1/note = nothing from #0
        ann #1 is refused and aborts: #2 has already read room1/ann from #0
        ann #1 skips scan
        ann #1 skips commit
        bob #2 writes room1/bob = "noon"
        bob #2 commits
        """,
    )
    check(
      """
        show; cy: begin; cy: scan prefix room1/ limit 1; cy: commit
        show room1/ann room1/bob room1/zoe room2/ann
        """,
      """
        room1/bob
          #0 nothing, read by #2
          #2 "noon"
        room1/note
          #0 nothing, read by #2
        cy #3 begins
        cy #3 reads room1/bob = "noon" from #2
        cy #3 ends its scan: 1 found
        cy #3 commits
        room1/ann
          #0 nothing, read by #3
        room1/bob
          #0 nothing, read by #2
          #2 "noon", read by #3
        room1/zoe
          #0 nothing, read by #2
        room2/ann
          #0 nothing
        """,
    )
  })
}

test "a scan reads deletes, counts after an abort, and lets a writer slip in below" with scenarios {
  with_tool(() => {
    check(
      """
        a: begin; b: begin; c: begin; d: begin; b: write x 20; b: delete y; b: commit
        d: scan from x before z; d: abort; a: write x 10; a: write y 10; a: commit
        c: write z 30; c: write y 30; c: abort; show
        """,
      """
        a #1 begins
        b #2 begins
        c #3 begins
        d #4 begins
        b #2 writes x = "20"
        b #2 deletes y
        b #2 commits
        d #4 reads x = "20" from #2
        d #4 ends its scan: 1 found
        d #4 aborts
        a #1 writes x = "10"
        a #1 writes y = "10"
        a #1 commits
        c #3 writes z = "30"
        c #3 is refused and aborts: #4 has already read y from #2
        c #3 skips abort
        x
          #0 nothing
          #1 "10"
          #2 "20", read by #4
        y
          #0 nothing
          #1 "10"
          #2 nothing, read by #4
        """,
    )
  })
}

test "a scan starts afresh after a wait, and may wait again" with scenarios {
  with_tool(() => {
    check(
      """
        a: begin; b: begin; c: begin; b: write k5 five; c: scan prefix k; c: commit
        a: write k1 one; b: abort; a: commit
        """,
      """
        a #1 begins
        b #2 begins
        c #3 begins
        b #2 writes k5 = "five"
        c #3 waits for #2 to read k5
        a #1 writes k1 = "one"
        b #2 aborts
        c #3 waits for #1 to read k1
        a #1 commits
        c #3 reads k1 = "one" from #1
        c #3 ends its scan: 1 found
        c #3 commits
        """,
    )
  })
}

test "a scan that reaches its limit covers nothing past its last key" with scenarios {
  with_tool(() => {
    check(
      """
        a: begin; a: write job1 p; a: write job3 q; a: commit; a: begin; b: begin; c: begin
        a: delete job1; b: write job4 r; c: scan prefix job limit 1; a: commit; b: write job30 s
        b: write job2 t; b: abort; c: commit
        """,
      """
        a #1 begins
        a #1 writes job1 = "p"
        a #1 writes job3 = "q"
        a #1 commits
        a #2 begins
        b #3 begins
        c #4 begins
        a #2 deletes job1
        b #3 writes job4 = "r"
        c #4 waits for #2 to read job1
        a #2 commits
        c #4 reads job3 = "q" from #1
        c #4 ends its scan: 1 found
        b #3 writes job30 = "s"
        b #3 is refused and aborts: #4 has already read job2 from #0
        b #3 skips abort
        c #4 commits
        """,
    )
  })
}

test "a limit of 0 stops the script" with scenarios {
  with_tool(() => {
    check(
      """
        a: begin; a: scan limit 1000000000; a: scan limit 0; a: commit
        """,
      """
        a #1 begins
        a #1 ends its scan: 0 found
        """,
      "line 3: expected a limit from 1 to 1000000000",
    )
  })
}

test "a scan's parts out of order stop the script" with scenarios {
  with_tool(() => {
    check(
      """
        a: begin; a: scan from before before from; a: scan before z from a; a: commit
        """,
      """
        a #1 begins
        a #1 ends its scan: 0 found
        """,
      "line 3: expected scan [prefix P] [from A | after A] [before B] [limit N]",
    )
  })
}
