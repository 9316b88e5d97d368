// Whole reports, from the folder beside this file. A test first expects the lines that it's about,
// and then compares everything with one of these, so that nothing else can change unnoticed.
import server/scenarios { CommandResult }

const reports: [(Str, Str)] = embed "reports/"

pub fn saved(file: Str, exit_code: Int = 0) -> CommandResult {
  (_, stdout) = reports.first_where(((name, _)) => name == file) else panic("{file} isn't saved")
  CommandResult { exit_code, stdout }
}
