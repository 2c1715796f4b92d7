# District Water Balance Service

An HTTP service that works out water loss by zone from meter readings.
