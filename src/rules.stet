// What has to be true of every stage. These only describe a stage, and share no code with the
// actions that change one, so that a slip there can't be repeated here.
import ./work { Work }

pub fn is_valid(work: Work) -> Bool { is_numbered(work) }

// So the next number is always free.
pub fn is_numbered(work: Work) -> Bool {
  every number, _ in work.versions { 1 <= number <= work.versions.size }
}
