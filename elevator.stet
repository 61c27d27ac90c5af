// Turns air pressure and motion readings from inside an elevator into a diary of its service.
