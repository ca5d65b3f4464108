// Replaces a roof's sky masks with a small shared set, and answers monthly panel totals from that.

pub module

import ./shade/allowance as allowances
import ./shade/packing
import ./shade/panel
import ./shade/promises { keeps_light, keeps_shade }
import ./shade/roof
import ./shade/sky_masks
import ./shade/sun as sunlight

pub type Month = sunlight.Month
pub type MonthlyLight = sunlight.MonthlyLight
pub type MonthlyTotals = sunlight.MonthlyTotals
pub type SunTable = sunlight.SunTable
pub type TableError = sunlight.TableError

pub type SkyMasks = sky_masks.SkyMasks
pub type Point = sky_masks.Point
pub type MasksError = sky_masks.MasksError
pub type OffRoof = sky_masks.OffRoof

pub type Allowance = allowances.Allowance
pub type BasisPoints = allowances.BasisPoints
pub type DirectionsDiffer = packing.DirectionsDiffer

pub type Roof = roof.Roof
pub type Panel = panel.Panel
pub type OnKeepOut = roof.OnKeepOut
pub type Layout = roof.Layout
pub type LoadError = roof.LoadError

pub type BadPlan = roof.BadPlan
pub type PanelFault = roof.PanelFault
pub type ProposalRules = roof.ProposalRules
pub type RulesError = roof.RulesError

// Packs a roof's masks. No blocked direction is opened, and no point loses more than the allowance
// in any month. The same input gives the same roof on any number of cores.
pub fn pack(masks: SkyMasks, sun: SunTable, allowance: Allowance) -> Roof fails DirectionsDiffer {
  claim fails == (masks.directions != sun.rows.size)
  claim if succeeds {
    result.width == masks.width and result.height == masks.height and result.sun == sun
  }

  claim if succeeds { result.has_no_marks() }

  claim if succeeds {
    every point in 0..masks.width * masks.height {
      keeps_shade(result, masks, point) and keeps_light(result, masks, allowance, point)
    }
  }

  packing.pack(masks, sun, allowance)
}
