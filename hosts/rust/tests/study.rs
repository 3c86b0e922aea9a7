//! The study's findings are the ones that the model is meant to show.
use site_study::launch::launches;
use site_study::proposal::Proposal;
use site_study::{drawn_visits, map, run, study, visits, QUARTER, YEAR};
use stet_errands::Behavior;

#[test]
fn a_new_center_wins_its_visits_slowly() {
    let study = study(&map::town(1000), map::PROPOSED).unwrap();
    assert_eq!(visits(&study.opened[..1], &study.new_shops), 0);

    let quarters: Vec<i64> =
        study.opened.chunks(QUARTER).map(|w| visits(w, &study.new_shops)).collect();
    assert!(quarters[..5].windows(2).all(|pair| pair[0] < pair[1]), "{quarters:?}");
    assert!(quarters[0] * 4 < quarters[7], "{quarters:?}");
}

#[test]
fn the_cafe_depends_on_the_supermarket_and_the_hardware_shop_does_not() {
    let study = study(&map::town(1000), map::PROPOSED).unwrap();
    let [supermarket, hardware, .., cafe] = study.new_shops[..] else { panic!("too few shops") };
    let total = |shop| visits(&study.opened, &[shop]);

    assert!(drawn_visits(&study.opened, cafe, supermarket) * 2 > total(cafe));
    assert!(visits(&study.without_anchor, &[cafe]) * 2 < total(cafe));

    assert!(drawn_visits(&study.opened, hardware, supermarket) * 5 < total(hardware));
    assert!(visits(&study.without_anchor, &[hardware]) * 5 > total(hardware) * 4);
}

#[test]
fn a_town_with_no_households_has_no_visits() {
    let study = study(&map::town(0), map::PROPOSED).unwrap();
    assert_eq!(visits(&study.opened, &study.new_shops), 0);
    for launch in launches(&map::town(0), map::PROPOSED).unwrap() {
        assert_eq!((launch.first_13_weeks, launch.second_year), (0, 0));
    }
}

#[test]
fn each_launch_wins_visits_and_no_launch_is_the_study() {
    let town = map::town(500);
    let study = study(&town, map::PROPOSED).unwrap();
    let [none, leaflet, vouchers, talk] = launches(&town, map::PROPOSED).unwrap();
    assert_eq!(none.first_13_weeks, visits(&study.opened[..QUARTER], &study.new_shops));
    assert_eq!(none.second_year, visits(&study.opened[YEAR..], &study.new_shops));

    for (less, more) in [(&none, &leaflet), (&leaflet, &vouchers), (&none, &talk)] {
        assert!(less.first_13_weeks < more.first_13_weeks, "{}", more.name);
        assert!(less.second_year < more.second_year, "{}", more.name);
    }
}

/// The new supermarket's first quarter, if a leaflet a year ahead is read with this chance.
fn supermarket_visits(read_chance: i64) -> i64 {
    let town = map::town(3380);
    let mut proposal = Proposal::new(&town, map::PROPOSED, &Behavior::with_defaults()).unwrap();
    let supermarket = proposal.shops[0];
    proposal.send_leaflet(read_chance, None).unwrap();
    visits(&run(&mut proposal.open().unwrap(), QUARTER).unwrap(), &[supermarket])
}

/// A leaflet that nobody reads leaves the supermarket with the 2,562 visits of those who notice it.
/// One that everyone reads brings the 9,644 that it would have if the whole town knew of it.
#[test]
fn a_mailing_that_everyone_reads_closes_the_gap_in_awareness() {
    assert_eq!([0, 1000].map(supermarket_visits), [2562, 9644]);
}
