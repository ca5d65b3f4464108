// Replaces a roof's sky masks with a small shared set, and answers monthly panel totals from that.

pub module

import ./shade/roof
import ./shade/sky_masks
import ./shade/sun

pub type MonthlyLight = sun.MonthlyLight
pub type SunTable = sun.SunTable
pub type TableError = sun.TableError

pub type SkyMasks = sky_masks.SkyMasks
pub type Point = sky_masks.Point
pub type MasksError = sky_masks.MasksError
pub type OffRoof = sky_masks.OffRoof

pub type Roof = roof.Roof
pub type Panel = roof.Panel
pub type MonthlyTotals = roof.MonthlyTotals
