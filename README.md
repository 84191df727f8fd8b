# Cellar Drinking Window Forecaster

An HTTP service that forecasts when each stored bottle will be ready to drink. SPEC.md describes it.
