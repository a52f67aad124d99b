import file_details
import system { FakeDisk }

with Fs, Disk, FileInfo, FileControl = FakeDisk.new()

table File | file: Str    | contents: Str {
  roster   | "roster.csv" | "name\nAnn\nBo\n"
  pairs    | "pairs.csv"  | "keep,first,second\napart,Ann,Bo\n"
  rounds   | "rounds.csv" | "round,table,name\n1,1,Ann\n"
}

// What may stand where a file should be.
type Obstacle = broken_link | link_to_broken_link | link_into_lost_folder | link_in_a_loop | folder

fn write_files() {
  io.make_folders("club")
  for each in File.all { io.save("club/{each.file}", each.contents) }
}

fn obstruct(file: Str, obstacle: Obstacle) {
  path: Path = "club/{file}"
  io.remove(path)
  match obstacle {
    :broken_link => file_details.make_symlink("gone.csv", path)
    :link_to_broken_link => {
      file_details.make_symlink("gone.csv", "club/latest.csv")
      file_details.make_symlink("latest.csv", path)
    }
    :link_into_lost_folder => file_details.make_symlink("lost/gone.csv", path)
    :link_in_a_loop => {
      file_details.make_symlink("loop.csv", "club/loop.csv")
      file_details.make_symlink("loop.csv", path)
    }
    :folder => io.make_folders(path)
  }
}

test "a file that's listed in the folder and can't be read is never taken as empty" {
  file = each(File.all).file
  write_files()
  obstruct(file, each(Obstacle.all))
  expect load("club") fails Trouble { message } and message.contains(file)
}

test "a save doesn't start the rounds afresh if their file can no longer be read" {
  write_files()
  workshop = load("club")
  obstruct("rounds.csv", each(Obstacle.all))
  before = io.list_names("club")
  seats = [Seat { person: 0, table: 1 }]
  expect save_round("club", workshop.roster, 2, seats, _ => {}) fails Trouble { message }
    and message.contains("rounds.csv")

  expect io.list_names("club") == before
}

test "a link to a file that's there is followed" {
  file = each(File.all).file
  write_files()
  io.rename("club/{file}", "club/kept.csv")
  file_details.make_symlink("kept.csv", "club/{file}")
  workshop = load("club")
  expect workshop.rules.apart.size == 1 and workshop.history.seats(1).size == 1
}

test "a link to a file that's gone isn't a round's lists" {
  write_files()
  obstruct("round-1.txt", :broken_link)
  expect not has_lists("club", 1)
}
