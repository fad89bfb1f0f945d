// The state of a combo box whose suggestions arrive while its user keeps typing.

pub module

import ./field

pub type Field = field.Field
pub type Edit = field.Edit
pub type Cause = field.Cause
