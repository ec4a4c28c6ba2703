# Battle Credit Collector

A TCP server that collects combat events, and shares each hit's damage among the attacker and the allies who strengthened it.
