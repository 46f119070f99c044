// Weights are exact, to a tenth of a kilo, as a luggage scale shows them.
pub type Kilos = Decimal(1)

// A form shows the message that follows each `where`.
pub type BagKilos = Kilos where 0 <= it <= 200, "Enter a weight from 0 to 200 kg."
pub type ParcelKilos = Kilos where 0 < it <= 50, "Enter a weight from 0.1 to 50 kg."
