//! Asks what a launch would win for a proposed center, and whether it lasts.
use crate::{run, shops_in, visits, SEED, YEAR};
use std::error::Error;
use stet_errands::{Behavior, Mailing, Offer, Simulation, Town};

/// The chance that a household reads the leaflet, in thousandths.
const READ_CHANCE: i64 = 300;
const VOUCHER: Offer = Offer { worth_seconds: 10 * 60, weeks: 4 };
const TALK_CHANCE: i64 = 200;

/// The visits to all of the center's shops, under one plan.
pub struct Launch {
    pub name: &'static str,
    pub first_13_weeks: i64,
    pub second_year: i64,
}

pub fn launches(town: &Town, center: usize) -> Result<[Launch; 4], Box<dyn Error>> {
    let shops = shops_in(town, center);
    let quiet = week_before_opening(town, &Behavior::with_defaults())?;
    let behavior = Behavior { talk_chance: TALK_CHANCE, ..Behavior::with_defaults() };
    let talkative = week_before_opening(town, &behavior)?;

    // A week's mailings at one chance have the same readers, so these make one leaflet.
    let with_leaflet = |voucher: Option<Offer>| -> Result<Simulation, Box<dyn Error>> {
        let mut fork = quiet.fork()?;
        for &shop in &shops {
            let households = (0..town.households.len()).collect();
            fork.send_mailing(&Mailing { shop, households, read_chance: READ_CHANCE, voucher })?;
        }
        Ok(fork)
    };

    Ok([
        open("no launch", quiet.fork()?, &shops)?,
        open("leaflet", with_leaflet(None)?, &shops)?,
        open("leaflet with vouchers", with_leaflet(Some(VOUCHER))?, &shops)?,
        open("talk alone", talkative, &shops)?,
    ])
}

/// Habits form for a year, as in the study. What's mailed in its last week arrives for opening day.
fn week_before_opening(town: &Town, behavior: &Behavior) -> Result<Simulation, Box<dyn Error>> {
    let mut simulation = Simulation::new(town, behavior, SEED)?;
    run(&mut simulation, YEAR - 1)?;
    Ok(simulation)
}

fn open(
    name: &'static str,
    mut simulation: Simulation,
    shops: &[usize],
) -> Result<Launch, Box<dyn Error>> {
    simulation.run_week()?;
    for &shop in shops {
        simulation.open_shop(shop)?;
    }
    let weeks = run(&mut simulation, 2 * YEAR)?;
    Ok(Launch {
        name,
        first_13_weeks: visits(&weeks[..13], shops),
        second_year: visits(&weeks[YEAR..], shops),
    })
}
