// Gives everyone a seat for one drive.
import ./fleet { passenger_seats }
import ./people { Group, Person, numbered, times_in }
import ./tour { Vehicle }

// The first rider is at the wheel.
pub data Car { vehicle: Vehicle, riders: List<Person> }

spec fn seats_of(cars: [Car], person: Person) -> Int {
  cars.sum(car => times_in(car.riders, person))
}

spec fn Car.is_proper(self) -> Bool {
  1 <= @riders.size <= @vehicle.seats and @riders[0].role == :driver
}

// Each member of the group has exactly one seat, and nobody else has any.
pub spec fn everyone_has_a_seat(group: Group, cars: [Car]) -> Bool {
  (every person: Person {
    seats_of(cars, person) == if group.has(person) { 1 } else { 0 }
  }) and every car in cars { car.is_proper() }
}

pub fn assign_seats(group: Group, fleet: [Vehicle]) -> List<Car> {
  proved require fleet.size == group.drivers
  proved require fleet.sum(vehicle => passenger_seats(vehicle)) >= group.party.guests + group.guides
  claim everyone_has_a_seat(group, result)
  claim result.map(car => car.vehicle) == fleet

  passengers = numbered(:guide, group.guides) + numbered(:guest, group.party.guests)
  var cars = List<Car>(), next = 0
  for index, vehicle in fleet {
    invariant next == min(passengers.size, fleet[..index].sum(filled => passenger_seats(filled)))
    invariant every person: Person {
      at_wheel = if person.role == :driver and 0 <= person.index < index { 1 } else { 0 }
      seats_of(cars, person) == at_wheel + times_in(passengers[..next], person)
    }

    end = next + min(passenger_seats(vehicle), passengers.size - next)
    var riders: List<Person> = [Person { role: :driver, index }]
    riders.extend(passengers[next..end])
    cars.push(Car { vehicle, riders })
    next = end
  }

  cars
}
