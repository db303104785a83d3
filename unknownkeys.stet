// Checks stored tables against expected ones that have labels in place of generated keys.

pub module

import ./matching/tables
import ./matching/validation

pub type Value = tables.Value
pub type Cell = tables.Cell
pub type ExpectedTable = tables.ExpectedTable
pub type ActualTable = tables.ActualTable
pub type Side = tables.Side
pub type Invalid = validation.Invalid
pub type Fault = validation.Fault
