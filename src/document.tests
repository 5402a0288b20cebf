import sim { Sim }
import system { FakeDisk, FakeLog }
import ./methods { Method }

with Fs, Disk, FileInfo, FileControl = FakeDisk.new(), Log = FakeLog.new()

fn reopened() -> Document { open("method.json", if_missing: Method.euler.tableau()) }

test "a crash, a failing disk or a power cut leaves the old method or the new one" {
  (before, after) = (Analysis.of(Method.heun.tableau()), Analysis.of(Method.kutta.tableau()))
  var first = reopened()
  first.save(before)

  simulate(() => sim.with_crashes(() => {
    {
      var document = reopened()
      document.save(after)
      Log.line("saved")
    } catch _ {}
  }))

  Disk.restart(Sim.below(9))
  kept = reopened().baseline
  expect kept == after.tableau or (kept == before.tableau and Log.lines.is_empty())
}
