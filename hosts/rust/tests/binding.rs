//! What crosses between Rust and the library: data, failures and refused arguments.
use stet_errands::{stet, BadTown, Behavior, Center, Habit, Household, Road, Shop, ShopType};
use stet_errands::{Mailing, Offer, Simulation, Town, Voucher};

/// One household, five minutes from a grocer that it needs once a week.
fn village() -> Town {
    Town {
        roads: vec![Road::with_defaults(1, 2, 300)],
        centers: vec![Center {
            junction: 2,
            parking_seconds: 120,
            sight_seconds: 0,
            notice_passing: 10,
        }],
        shop_types: vec![ShopType { visit_seconds: 1800, pull: 1, patience_weeks: 0 }],
        shops: vec![Shop {
            center: 0,
            shop_type: 0,
            appeal_seconds: 0,
            reliability: 1000,
            is_open: true,
        }],
        households: vec![Household {
            home: 1,
            commute: None,
            allowance_seconds: 3600,
            errands_per_year: vec![52],
            habits: vec![Habit { shop: 0, strength: 0 }],
        }],
    }
}

fn start(town: &Town) -> Result<Simulation, stet::Error<BadTown>> {
    Simulation::new(town, &Behavior::with_defaults(), 1)
}

#[test]
fn a_week_returns_visits_and_trips() {
    let mut simulation = start(&village()).unwrap();
    assert_eq!(simulation.run_week().unwrap().shops[0].visits, 1);
    assert_eq!(simulation.trips(0).unwrap()[0].seconds, 300 + 120 + 1800 + 300);
}

#[test]
fn closing_a_shop_leaves_errands_waiting() {
    let mut simulation = start(&village()).unwrap();
    simulation.close_shop(0).unwrap();
    assert_eq!(simulation.run_week().unwrap().shops[0].visits, 0);
    assert_eq!(simulation.waiting_errands(0).unwrap().len(), 1);
}

#[test]
fn a_long_closure_holds_errands_back() {
    let mut simulation = start(&village()).unwrap();
    simulation.close_shop(0).unwrap();
    let weeks: Vec<_> = (0..10).map(|_| simulation.run_week().unwrap()).collect();
    assert_eq!(weeks[9].shop_types[0].waiting_errands, 2);
    assert_eq!(weeks.iter().map(|week| week.shop_types[0].held_back_errands).sum::<i64>(), 8);
}

#[test]
fn a_bad_town_says_what_is_wrong() {
    let mut town = village();
    town.households[0].home = 3;
    let Err(stet::Error::Failed(problem)) = start(&town) else { panic!("it wasn't refused") };
    assert_eq!(problem, BadTown::NoRoute { from: 3, to: 2 });
    assert_eq!(problem.to_string(), "junction 2 can't be reached from junction 3 within a week");
}

#[test]
fn a_number_outside_its_range_is_refused() {
    let mut town = village();
    town.roads[0].seconds = -1;
    let Err(stet::Error::Call(error)) = start(&town) else { panic!("it wasn't refused") };
    assert_eq!(error.kind, stet::ErrorKind::InvalidArgument);
}

#[test]
fn a_wrong_id_is_refused_and_the_simulation_goes_on() {
    let mut simulation = start(&village()).unwrap();
    let errors = [
        simulation.open_shop(1).unwrap_err(),
        simulation.close_shop(1).unwrap_err(),
        simulation.trips(1).unwrap_err(),
        simulation.waiting_errands(1).unwrap_err(),
        simulation.habits(1).unwrap_err(),
        simulation.vouchers(1).unwrap_err(),
    ];
    for error in errors {
        assert_eq!(error.kind, stet::ErrorKind::InvalidArgument);
    }
    assert_eq!(simulation.run_week().unwrap().shops[0].visits, 1);
}

#[test]
fn a_mailing_with_an_unknown_shop_or_household_is_refused_whole() {
    let mut town = village();
    town.households[0].habits.clear();
    let mut simulation = start(&town).unwrap();
    let mailing = |shop, households| Mailing::with_defaults(shop, households, 1000);
    for refused in [mailing(0, vec![0, 1]), mailing(1, vec![0]), mailing(1, vec![])] {
        let error = simulation.send_mailing(&refused).unwrap_err();
        assert_eq!(error.kind, stet::ErrorKind::InvalidArgument);
    }
    assert_eq!(simulation.run_week().unwrap().shops[0].known_by, 0);

    simulation.send_mailing(&mailing(0, vec![0])).unwrap();
    assert_eq!(simulation.run_week().unwrap().shops[0].learned_by_mail, 1);
}

#[test]
fn a_voucher_is_valid_for_at_least_a_week() {
    let mut simulation = start(&village()).unwrap();
    let mailing = |weeks| Mailing {
        shop: 0,
        households: vec![0],
        read_chance: 1000,
        voucher: Some(Offer { worth_seconds: 60, weeks }),
    };
    let error = simulation.send_mailing(&mailing(0)).unwrap_err();
    assert_eq!(error.kind, stet::ErrorKind::InvalidArgument);

    simulation.send_mailing(&mailing(1)).unwrap();
    assert_eq!(simulation.run_week().unwrap().shops[0].vouchers_received, 1);
    let voucher = Voucher { shop: 0, worth_seconds: 60, last_week: 1 };
    assert_eq!(simulation.vouchers(0).unwrap(), [voucher]);
}

#[test]
fn forks_run_side_by_side_on_their_own_threads() {
    let original = start(&village()).unwrap();
    let visits_in_a_year = |is_closed: bool| {
        let mut fork = original.fork().unwrap();
        if is_closed {
            fork.close_shop(0).unwrap();
        }
        (0..52).map(|_| fork.run_week().unwrap().shops[0].visits).sum::<i64>()
    };
    let visits = std::thread::scope(|scope| {
        [false, true, false, true]
            .map(|is_closed| scope.spawn(move || visits_in_a_year(is_closed)))
            .map(|thread| thread.join().unwrap())
    });
    assert_eq!(visits, [52, 0, 52, 0]);
    assert!(original.trips(0).unwrap().is_empty());
}

#[test]
fn a_household_tries_next_door_only_if_the_switch_is_set() {
    let mut town = village();
    town.shops.push(Shop { ..town.shops[0] });
    town.shops[0].reliability = 0;
    town.households[0].allowance_seconds = 2 * 3600;
    town.households[0].habits =
        vec![Habit { shop: 0, strength: 1000 }, Habit { shop: 1, strength: -1000 }];
    assert_eq!(start(&town).unwrap().run_week().unwrap().shops[1].visits, 0);

    let behavior = Behavior { tries_next_door: true, ..Behavior::with_defaults() };
    let week = Simulation::new(&town, &behavior, 1).unwrap().run_week().unwrap();
    assert_eq!((week.shops[1].drawn_by.get(&0), week.waiting_errands), (Some(&1), 0));
}
