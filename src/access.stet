// Who may see and do what. An export that takes `Staff` is only for managers.
import server/backend { User }
import ./roles { Role }

pub fn is_manager(user: User) -> Bool { user.role >= Role.manager.rank }
