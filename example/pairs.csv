keep,first,second
together,Carlos Ruiz,Rosa Ruiz
together,Farid Haidari,Nina Petrova
apart,Ben Carter,Sam Taylor
apart,Dana Levy,Victor Dubois
