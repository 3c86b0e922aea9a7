//! The study's findings are the ones that the model is meant to show.
use site_study::{drawn_visits, map, study, visits};

#[test]
fn a_new_center_wins_its_visits_slowly() {
    let study = study(&map::town(1000), map::PROPOSED).unwrap();
    assert_eq!(visits(&study.opened[..1], &study.new_shops), 0);

    let quarters: Vec<i64> = study.opened.chunks(13).map(|w| visits(w, &study.new_shops)).collect();
    assert!(quarters[..5].windows(2).all(|pair| pair[0] < pair[1]), "{quarters:?}");
    assert!(quarters[0] * 4 < quarters[7], "{quarters:?}");
}

#[test]
fn the_cafe_depends_on_the_supermarket_and_the_hardware_shop_does_not() {
    let study = study(&map::town(1000), map::PROPOSED).unwrap();
    let [supermarket, hardware, .., cafe] = study.new_shops[..] else { panic!("too few shops") };
    let total = |shop| visits(&study.opened, &[shop]);

    assert!(drawn_visits(&study.opened, cafe, supermarket) * 2 > total(cafe));
    assert!(visits(&study.without_anchor, &[cafe]) * 2 < total(cafe));

    assert!(drawn_visits(&study.opened, hardware, supermarket) * 5 < total(hardware));
    assert!(visits(&study.without_anchor, &[hardware]) * 5 > total(hardware) * 4);
}

#[test]
fn a_town_with_no_households_has_no_visits() {
    let study = study(&map::town(0), map::PROPOSED).unwrap();
    assert_eq!(visits(&study.opened, &study.new_shops), 0);
}
