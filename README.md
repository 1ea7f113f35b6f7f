# Lane frame score server
A TCP server that collects bowling rolls from lane terminals, publishes frame totals once their bonuses are settled, and locks each game when both captains have signed it.
