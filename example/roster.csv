name,experience
Ada Okafor,intermediate
Ben Carter,advanced
Bea Lindqvist,beginner
Carlos Ruiz,intermediate
Chen Wei,beginner
Dana Levy,intermediate
Dev Patel,intermediate
Elif Demir,advanced
Emma Novak,beginner
Farid Haidari,intermediate
Grace Mensah,intermediate
Hana Sato,advanced
Ian Murphy,beginner
Inés Moreno,intermediate
Jamal Wright,beginner
Jo Baker,advanced
Kofi Boateng,beginner
Lena Fischer,advanced
Luca Romano,intermediate
Maya Cohen,advanced
Mei Tanaka,beginner
Nina Petrova,intermediate
Omar Saleh,beginner
Priya Nair,beginner
Rosa Ruiz,intermediate
Sam Taylor,intermediate
Tariq Aziz,advanced
Uma Singh,beginner
Victor Dubois,beginner
Zoë Jansen,beginner
