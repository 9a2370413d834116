import server/scenarios { TestClient }

pub fn plan_for(librarian: TestClient) -> Plan { librarian.send(Server.plan.whole()) }
