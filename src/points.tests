// These tests run scripts that read at a point through the real main.
import server/scenarios
import ./transcript { check, with_tool }

test "an overwritten price is put back, and the next run reads the same history" with scenarios {
  with_tool(() => {
    check(
      """
        ann: begin; ann: write price 10; ann: commit; ann: begin; ann: write price 20; ann: commit
        bob: begin; bob: write stock 7; bob: commit; bob: begin; bob: write price 2000
        bob: commit; cy: begin; cy: read price at 3; cy: read price at 1; cy: read price
        cy: write price 20; cy: commit
        """,
      """
        ann #1 begins
        ann #1 writes price = "10"
        ann #1 commits
        ann #2 begins
        ann #2 writes price = "20"
        ann #2 commits
        bob #3 begins
        bob #3 writes stock = "7"
        bob #3 commits
        bob #4 begins
        bob #4 writes price = "2000"
        bob #4 commits
        cy #5 begins
        cy #5 reads price at #3 = "20" from #2
        cy #5 reads price at #1 = "10" from #1
        cy #5 reads price = "2000" from #4
        cy #5 writes price = "20"
        cy #5 commits
        """,
    )
    check(
      """
        di: begin; di: read price at 004; di: read price at 5; di: read price at 0
        di: read stock at 2; di: scan; di: commit
        """,
      """
        di #6 begins
        di #6 reads price at #4 = "2000" from #4
        di #6 reads price at #5 = "20" from #5
        di #6 reads price at #0 = nothing from #0
        di #6 reads stock at #2 = nothing from #0
        di #6 reads price = "20" from #5
        di #6 reads stock = "7" from #3
        di #6 ends its scan: 2 found
        di #6 commits
        """,
    )
  })
}

test "a point may have aborted or deleted the key" with scenarios {
  with_tool(() => {
    check(
      """
        ann: begin; ann: write at noon; ann: commit; ann: begin; ann: write at dusk; ann: abort
        ann: begin; ann: delete at; ann: commit; bob: begin; bob: read at at 2; bob: read at at 3
        bob: read at; bob: commit
        """,
      """
        ann #1 begins
        ann #1 writes at = "noon"
        ann #1 commits
        ann #2 begins
        ann #2 writes at = "dusk"
        ann #2 aborts
        ann #3 begins
        ann #3 deletes at
        ann #3 commits
        bob #4 begins
        bob #4 reads at at #2 = "noon" from #1
        bob #4 reads at at #3 = nothing from #3
        bob #4 reads at = nothing from #3
        bob #4 commits
        """,
    )
  })
}

test "points go in number order, and only its own number shows its own write" with scenarios {
  with_tool(() => {
    check(
      """
        ann: begin; bob: begin; bob: write x 20; bob: commit; ann: write x 10; ann: commit
        cy: begin; cy: read x at 3; cy: write x 30; cy: read x at 3; cy: read x at 2
        cy: read x at 1; cy: commit
        """,
      """
        ann #1 begins
        bob #2 begins
        bob #2 writes x = "20"
        bob #2 commits
        ann #1 writes x = "10"
        ann #1 commits
        cy #3 begins
        cy #3 reads x at #3 = "20" from #2
        cy #3 writes x = "30"
        cy #3 reads x at #3 = "30" from #3
        cy #3 reads x at #2 = "20" from #2
        cy #3 reads x at #1 = "10" from #1
        cy #3 commits
        """,
    )
  })
}

test "a read at a point is skipped after a refusal" with scenarios {
  with_tool(() => {
    check(
      """
        ann: begin; bob: begin; bob: read x; ann: write x 1; ann: read x at 0; ann: commit
        bob: commit
        """,
      """
        ann #1 begins
        bob #2 begins
        bob #2 reads x = nothing from #0
        ann #1 is refused and aborts: #2 has already read x from #0
        ann #1 skips read x at #0
        ann #1 skips commit
        bob #2 commits
        """,
    )
  })
}

test "a number that hasn't been given stops the script" with scenarios {
  with_tool(() => {
    check(
      """
        ann: begin; ann: write x 1; ann: read x at 9; ann: commit
        """,
      """
        ann #1 begins
        ann #1 writes x = "1"
        """,
      "line 3: ann #1 can't read at #9, which comes after it",
    )
  })
}

test "a point with a sign stops the script" with scenarios {
  with_tool(() => {
    check(
      """
        ann: begin; ann: read x at 0; ann: read x at -1; ann: commit
        """,
      """
        ann #1 begins
        ann #1 reads x at #0 = nothing from #0
        """,
      "line 3: expected read KEY at N, where N is digits alone",
    )
  })
}

test "a higher number can't be read at, even once it has committed" with scenarios {
  with_tool(() => {
    check(
      """
        a: begin; b: begin; b: write x 2; b: commit; a: read x at 02; a: commit
        """,
      """
        a #1 begins
        b #2 begins
        b #2 writes x = "2"
        b #2 commits
        """,
      "line 5: a #1 can't read at #2, which comes after it",
    )
  })
}

test "a point may have any number of digits" with scenarios {
  with_tool(() => {
    huge = each("9223372036854775808", "18446744073709551617")
    check(
      """
        a: begin; b: begin; b: read x at {"0".repeat(30)}1; a: write x 1; a: read x at 0{huge}
        b: read x at 0{huge}
        """,
      """
        a #1 begins
        b #2 begins
        b #2 reads x at #1 = nothing from #0
        a #1 is refused and aborts: #2 has already read x from #0
        a #1 skips read x at #{huge}
        """,
      "line 6: b #2 can't read at #{huge}, which comes after it",
    )
  })
}

test "a read at a point looks again after a wait, and a bad point waits its turn" with scenarios {
  with_tool(() => {
    check(
      """
        a: begin; b: begin; c: begin; d: begin; b: write x 2; c: write x 3; d: read x at 2
        d: read x at 5; a: write x 1; b: abort; a: commit
        """,
      """
        a #1 begins
        b #2 begins
        c #3 begins
        d #4 begins
        b #2 writes x = "2"
        c #3 writes x = "3"
        d #4 waits for #2 to read x
        a #1 writes x = "1"
        b #2 aborts
        d #4 waits for #1 to read x
        a #1 commits
        d #4 reads x at #2 = "1" from #1
        """,
      "line 8: d #4 can't read at #5, which comes after it",
    )
  })
}
