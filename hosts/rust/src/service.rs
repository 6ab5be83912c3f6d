//! What a real service has to do: report what comes in over the radio, and ask for an order at the
//! right times. Every call of the library is in this file.
use crate::region::{Incident, WEIGHTS};
use crate::simulation::{Radio, Simulation, Tally};
use crate::Outcome;
use stet_dispatcher::*;

pub struct Service {
    dispatcher: Dispatcher,
    world: Simulation,
}

impl Service {
    pub fn new(setup: Setup, policy: &Policy, truck_count: u64) -> Outcome<Service> {
        let world = Simulation::new(setup.clone(), truck_count);
        let mut dispatcher = Dispatcher::new(&setup, policy, world.now())?;
        for id in world.truck_ids() {
            dispatcher.add_truck(id, &WEIGHTS)?;
            dispatcher.start_shift(id, &world.truck(id).shift())?;
        }
        Ok(Service { dispatcher, world })
    }

    pub fn run(mut self, hours: u64, incidents: &[(u64, Incident)]) -> Outcome<Tally> {
        for minute in 0..hours * 60 {
            self.world.begin_minute(minute);
            if minute % 30 == 0 {
                self.dispatcher.report_yard(&self.world.stock())?;
            }
            for (_, incident) in incidents.iter().filter(|(when, _)| *when == minute) {
                self.world.suffer(incident)?;
                self.report(incident)?;
            }
            for id in self.world.truck_ids() {
                self.attend_to(id)?;
            }
            self.world.start_machines();
        }
        Ok(self.world.into_tally())
    }

    fn report(&mut self, incident: &Incident) -> Outcome {
        let (dispatcher, now) = (&mut self.dispatcher, self.world.now());
        let named = match incident {
            Incident::Road(id, condition) => dispatcher.report_road(*id, condition)?,
            Incident::Warn(id, warning) => dispatcher.report_warning(*id, warning)?,
            Incident::Lift(id) => dispatcher.lift_warning(*id)?,
            Incident::Loader(id, status) => dispatcher.report_loader(*id, 0, status, now)?,
            Incident::Recount(id, loads) => dispatcher.report_loads_left(*id, *loads)?,
        };
        self.call(named)
    }

    /// A truck that's driving or being served will ask anyway before it passes a junction.
    fn call(&mut self, named: Vec<TruckId>) -> Outcome {
        for id in named {
            if self.world.truck(id).is_parked_or_queueing() {
                self.ask(id)?;
            }
        }
        Ok(())
    }

    fn attend_to(&mut self, id: TruckId) -> Outcome {
        let now = self.world.now();
        match self.world.advance(id)? {
            // The dispatcher has no clock, so it can't tell that a turn has failed to come.
            Radio::Queueing { turn } if turn < now => return self.ask(id),
            Radio::Queueing { .. } | Radio::Silent => return Ok(()),
            Radio::AtJunction => {}
            Radio::Loaded(stand) => {
                let named = self.dispatcher.report_loaded(id, stand, WEIGHTS.full, now)?;
                self.call(named)?;
            }
            Radio::Unloaded => self.dispatcher.report_unloaded(id, now)?,
        }

        if let Some(shift) = self.world.relieve_driver(id) {
            self.dispatcher.start_shift(id, &shift)?;
        }
        self.ask(id)
    }

    fn ask(&mut self, id: TruckId) -> Outcome {
        let order = self.dispatcher.next_order(id, self.world.truck(id).at, self.world.now())?;
        self.world.carry_out(id, &order)
    }
}
