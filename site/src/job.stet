// The site that's being worked on. Other files can only change it through the functions here.
import ./rules/samples
import ./rules/separations { Separation }

pub var current = samples.hotel
pub live plan = @current.plan

pub fn declare(separation: Separation) { @current.plan.declare(separation) }

pub fn withdraw(separation: Separation) { @current.plan.withdraw(separation) }
