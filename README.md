# Where Am I Underground
A stateless UDP server that locates a shopper in underground passages from beacon strengths.
