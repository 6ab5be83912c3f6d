//! A small dispatch service that calls the library. `service` is the part that a real one needs.
//! `simulation` stands in for the trucks and the mill, and `region` makes up their roads.
pub mod region;
pub mod service;
pub mod simulation;

pub type Outcome<T = ()> = Result<T, Box<dyn std::error::Error>>;
