//! Asks what a launch would win for a proposed center, and whether it lasts.
use crate::proposal::Proposal;
use crate::{run, visits, QUARTER, YEAR};
use std::error::Error;
use stet_errands::{Behavior, Offer, Town};

/// The chance that a household reads the leaflet, in thousandths.
const READ_CHANCE: i64 = 300;
const VOUCHER: Offer = Offer { worth_seconds: 10 * 60, weeks: 4 };
const TALK_CHANCE: i64 = 200;

/// The visits to all of the center's shops, under one plan.
pub struct Launch {
    pub name: &'static str,
    pub first_13_weeks: i64,
    pub second_year: i64,
}

pub fn launches(town: &Town, center: usize) -> Result<[Launch; 4], Box<dyn Error>> {
    let mut quiet = Proposal::new(town, center, &Behavior::with_defaults())?;
    quiet.run_to_last_week()?;
    let (mut leaflet, mut vouchers) = (quiet.fork()?, quiet.fork()?);
    leaflet.send_leaflet(READ_CHANCE, None)?;
    vouchers.send_leaflet(READ_CHANCE, Some(VOUCHER))?;

    let talkative = Behavior { talk_chance: TALK_CHANCE, ..Behavior::with_defaults() };
    Ok([
        launch("no launch", quiet)?,
        launch("leaflet", leaflet)?,
        launch("leaflet with vouchers", vouchers)?,
        launch("talk alone", Proposal::new(town, center, &talkative)?)?,
    ])
}

fn launch(name: &'static str, proposal: Proposal) -> Result<Launch, Box<dyn Error>> {
    let shops = proposal.shops.clone();
    let weeks = run(&mut proposal.open()?, 2 * YEAR)?;
    Ok(Launch {
        name,
        first_13_weeks: visits(&weeks[..QUARTER], &shops),
        second_year: visits(&weeks[YEAR..], &shops),
    })
}
