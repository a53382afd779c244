// What people can do to a stage. Every change to its work is an Action, and goes through `apply`.
import ./roles { Role }
import ./work { Version, Work }

// A stage is loaded whole for each action, so it has to stay a sensible size.
pub const max_versions = 500

pub data Actor { id: Int, role: Role }

pub data Delivery { media: Text }

pub type Action = deliver(Delivery)

pub type Refusal = wrong_role | too_many_versions

table may(role: Role, action: Action) -> Bool {
  :vendor | :deliver(_) => true
  _       | _           => false
}

// After a refusal, `work` may be partly changed, and mustn't be saved.
pub fn apply(edit work: Work, actor: Actor, action: Action) {
  if not may(actor.role, action) { fail Refusal.wrong_role }

  match action {
    :deliver(delivery) => deliver(edit work, actor, delivery)
  }
}

fn deliver(edit work: Work, actor: Actor, delivery: Delivery) {
  if work.versions.size >= max_versions { fail Refusal.too_many_versions }

  number = work.versions.size + 1
  work.versions[number] = Version { media: delivery.media, delivered_by: actor.id }
}
