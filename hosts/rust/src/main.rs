//! Prints how slowly the proposed center wins its visits, which of its shops depend on others, and
//! what a launch would win.
use site_study::launch::{launches, Launch};
use site_study::{drawn_visits, map, study, visits, Study, QUARTER, YEAR};
use std::error::Error;
use stet_errands::Town;

fn main() -> Result<(), Box<dyn Error>> {
    let households = match std::env::args().nth(1) {
        Some(count) => count.parse().map_err(|_| "usage: site_study [HOUSEHOLDS]")?,
        None => 5000,
    };
    let town = map::town(households);
    let study = study(&town, map::PROPOSED)?;
    print_growth(&town, &study);
    println!();
    print_dependence(&town, &study);
    println!();
    print_launches(&launches(&town, map::PROPOSED)?);
    Ok(())
}

fn percent(part: i64, whole: i64) -> String {
    match whole {
        0 => "-".into(),
        _ => format!("{:.0}%", 100.0 * part as f64 / whole as f64),
    }
}

fn print_growth(town: &Town, study: &Study) {
    let weekly: Vec<i64> = study.opened.chunks(1).map(|w| visits(w, &study.new_shops)).collect();
    let busiest = weekly.iter().copied().fold(1, i64::max);
    println!("week  know of it  visits");
    for week in [1, 2, 4, 8, QUARTER, 2 * QUARTER, 3 * QUARTER, YEAR, 6 * QUARTER, 2 * YEAR] {
        let known_by = study.opened[week - 1].shops[study.new_shops[0]].known_by;
        let aware = percent(known_by, town.households.len() as i64);
        let bar = "#".repeat((40 * weekly[week - 1] / busiest) as usize);
        println!("{}", format!("{week:4}  {aware:>10}  {:6}  {bar}", weekly[week - 1]).trim_end());
    }
}

fn print_dependence(town: &Town, study: &Study) {
    let (year, bare_year) = (&study.opened[YEAR..], &study.without_anchor[YEAR..]);
    println!("{:21}  visits  drawn  if no anchor  mostly drawn by", "second year");
    for &shop in &study.new_shops {
        let total = visits(year, &[shop]);
        let drawn = year.iter().map(|week| week.shops[shop].drawn_visits).sum();
        let drawer = (0..town.shops.len())
            .filter(|&by| drawn_visits(year, shop, by) > 0)
            .max_by_key(|&by| drawn_visits(year, shop, by));
        println!(
            "{:21}  {total:6}  {:>5}  {:>12}  {}",
            map::shop_name(&town.shops[shop]),
            percent(drawn, total),
            percent(visits(bare_year, &[shop]) - total, total),
            drawer.map_or("-".into(), |by| map::shop_name(&town.shops[by])),
        );
    }
}

fn print_launches(launches: &[Launch]) {
    println!("{:21}  first 13 weeks  second year", "visits to the center");
    for Launch { name, first_13_weeks, second_year } in launches {
        println!("{name:21}  {first_13_weeks:14}  {second_year:11}");
    }
}
