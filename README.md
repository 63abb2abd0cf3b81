# Railcar Waiting Charges

An HTTP service that works out demurrage: what a railroad's customers owe for keeping its freight
cars past their free time.
