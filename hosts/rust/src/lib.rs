//! A site team's caller of the library, which asks how a proposed center would fare.
pub mod launch;
pub mod map;
pub mod proposal;

use proposal::Proposal;
use std::error::Error;
use stet_errands::{Behavior, Simulation, Town, Week};

/// Has `cargo test` run the program in README.md.
#[cfg(doctest)]
#[doc = include_str!("../../../README.md")]
struct Readme;

/// Lengths of time, in weeks.
pub const YEAR: usize = 52;
pub const QUARTER: usize = YEAR / 4;

pub struct Study {
    /// The proposed center's shops. The first is its anchor.
    pub new_shops: Vec<usize>,
    /// The two years from opening day.
    pub opened: Vec<Week>,
    /// The same two years, if the anchor never opens.
    pub without_anchor: Vec<Week>,
}

pub fn study(town: &Town, center: usize) -> Result<Study, Box<dyn Error>> {
    let proposal = Proposal::new(town, center, &Behavior::with_defaults())?;
    let new_shops = proposal.shops.clone();
    let anchor = *new_shops.first().ok_or("the center has no shops")?;

    let mut simulation = proposal.open()?;
    let mut fork = simulation.fork()?;
    fork.close_shop(anchor)?;

    Ok(Study {
        new_shops,
        opened: run(&mut simulation, 2 * YEAR)?,
        without_anchor: run(&mut fork, 2 * YEAR)?,
    })
}

pub fn run(simulation: &mut Simulation, weeks: usize) -> Result<Vec<Week>, Box<dyn Error>> {
    (0..weeks).map(|_| Ok(simulation.run_week()?)).collect()
}

/// The visits to these shops in these weeks.
pub fn visits(weeks: &[Week], shops: &[usize]) -> i64 {
    weeks.iter().flat_map(|week| shops.iter().map(|&shop| week.shops[shop].visits)).sum()
}

/// The visits that a shop had in these weeks only because another shop drew the trip.
pub fn drawn_visits(weeks: &[Week], shop: usize, by: usize) -> i64 {
    weeks.iter().filter_map(|week| week.shops[shop].drawn_by.get(&by)).sum()
}
