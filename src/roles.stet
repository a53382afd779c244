// The kinds of people who use the service.
import json { Json }
import sql { Row }

// The library knows a role by its number, and takes the last for its staff.
pub type Role = vendor | supervisor | producer | admin
pub Role is Json
pub Role is Row
