// The plan that's open.
import ../rules/catalog
import ../rules/generator
import ../rules/plan { Plan }

pub var current = Plan(generator.generate(1), catalog.starting_catalog(), 60_000)
pub live landscape = @current.landscape
