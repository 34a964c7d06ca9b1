// One turbine, and how often its readings are due.
import ./roster { Period }

pub type Turbine { pub readonly period: Period }

pub fn Turbine.new(period: Period) -> Turbine { Turbine { period } }
