import ../helpers { backup_of }
import ./backup_window { overnight }

test "a schedule's faults are listed in order, and the window is the main one if it's among them" {
  backup = Backup { ..backup_of(360, "22:00", 20), top_speed: 10 }
  faults = faults_of(backup, overnight)
  expect faults == [:too_fast, :over_a_day, :outside_window(overnight)]
  expect main_fault(faults) == :outside_window(overnight)
  expect main_fault(faults_of(backup, none)) == :too_fast
  expect faults_of(Backup { ..backup, gigabytes: 0 }, overnight) == []
}
