//! The steps that every study of a proposed center takes, up to its opening day.
use crate::{run, YEAR};
use std::error::Error;
use stet_errands::{Behavior, Mailing, Offer, Simulation, Town};

const SEED: u64 = 1;

/// A town in the year before a center opens. Habits have to form before there are any to break.
pub struct Proposal {
    /// The center's shops, in the town's order.
    pub shops: Vec<usize>,
    simulation: Simulation,
    household_count: usize,
    weeks_to_opening: usize,
}

impl Proposal {
    pub fn new(town: &Town, center: usize, behavior: &Behavior) -> Result<Self, Box<dyn Error>> {
        Ok(Proposal {
            shops: (0..town.shops.len()).filter(|&id| town.shops[id].center == center).collect(),
            simulation: Simulation::new(town, behavior, SEED)?,
            household_count: town.households.len(),
            weeks_to_opening: YEAR,
        })
    }

    /// Runs all but the last week. What's mailed then arrives for opening day.
    pub fn run_to_last_week(&mut self) -> Result<(), Box<dyn Error>> {
        run(&mut self.simulation, self.weeks_to_opening - 1)?;
        self.weeks_to_opening = 1;
        Ok(())
    }

    pub fn fork(&self) -> Result<Self, Box<dyn Error>> {
        Ok(Proposal { shops: self.shops.clone(), simulation: self.simulation.fork()?, ..*self })
    }

    /// Tells every household of each shop. A week's mailings at one chance have the same readers,
    /// so these make one leaflet.
    pub fn send_leaflet(
        &mut self,
        read_chance: i64,
        voucher: Option<Offer>,
    ) -> Result<(), Box<dyn Error>> {
        for &shop in &self.shops {
            let households = (0..self.household_count).collect();
            self.simulation.send_mailing(&Mailing { shop, households, read_chance, voucher })?;
        }
        Ok(())
    }

    /// Runs the rest of the year, and opens the shops.
    pub fn open(mut self) -> Result<Simulation, Box<dyn Error>> {
        run(&mut self.simulation, self.weeks_to_opening)?;
        for &shop in &self.shops {
            self.simulation.open_shop(shop)?;
        }
        Ok(self.simulation)
    }
}
